.days { display: grid; grid-template-columns: repeat(auto-fill, minmax(min(18rem, 100%), 1fr)); gap: 1.5rem; align-items: start }
.day, .slot { display: grid; gap: .75rem }
.slot { border-inline-start: 4px solid var(--border); overflow-wrap: anywhere }
.slot.free { border-inline-start-color: var(--primary) }
.slot.over { border-inline-start-color: var(--border); background: none }
