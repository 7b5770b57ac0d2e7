.days { display: grid; grid-template-columns: repeat(auto-fit, minmax(min(18rem, 100%), 1fr)); gap: 1.5rem; align-items: start }
.day, .slot { display: grid; gap: .75rem }
.slot { border-inline-start: 4px solid var(--border); overflow-wrap: anywhere }
.slot > * { margin: 0 }
.slot .button { justify-self: start }
.slot.free { border-inline-start-color: var(--primary) }
.slot.booked { border-inline-start-color: var(--success) }
.slot.over { border-inline-start-color: var(--border); background: none }
.entry { display: grid; grid-template-columns: 1fr auto; gap: .5rem; align-items: center }
