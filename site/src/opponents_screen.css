.filters { display: grid; grid-template-columns: repeat(3, minmax(0, 1fr)) minmax(12rem, 1fr); gap: .5rem 1rem; align-items: start }
.filters > * { width: 100% }
.matches { display: grid; grid-template-columns: repeat(auto-fill, minmax(min(19rem, 100%), 1fr)); gap: 1rem; padding: 0; list-style: none }
.match { display: grid; gap: .75rem; align-content: start; height: 100%; color: inherit; text-decoration: none; overflow-wrap: anywhere }
.match > * { margin: 0 }
a.match:hover { border-color: var(--primary) }
.who { display: grid; grid-template-columns: auto 1fr auto; gap: .75rem; align-items: center }
.who hgroup { gap: 0 }
.when { display: flex; flex-wrap: wrap; gap: .35rem }
.when .badge { max-width: 100%; white-space: normal }

@media (max-width: 40rem) {
  .filters { grid-template-columns: repeat(2, minmax(0, 1fr)) }
  .filters > input, .filters > :global(.limit-field) { grid-column: span 2 }
}
