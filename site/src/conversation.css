.message { padding-inline-start: .75rem; border-inline-start: 3px solid var(--side); overflow-wrap: anywhere; scroll-margin-block: 5rem 10rem }
.message p { margin: 0 }
form { display: grid; grid-template-columns: 1fr auto; gap: .5rem; align-items: start; max-width: none }
input { width: 100% }
