.message { padding-inline-start: .75rem; border-inline-start: 3px solid var(--side); overflow-wrap: anywhere }
.message p { margin: 0 }
form { display: grid; grid-template-columns: 1fr auto; gap: .5rem; align-items: start; max-width: none }
input { width: 100% }
