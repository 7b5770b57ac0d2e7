.choices { display: grid; grid-template-columns: repeat(auto-fill, minmax(min(17rem, 100%), 1fr)); gap: .6rem }
.choices label { padding: .6rem .8rem; border: 1px solid var(--border); border-radius: var(--radius); cursor: pointer; overflow-wrap: anywhere }
.choices label:has(:checked) { border-color: var(--primary); box-shadow: 0 0 0 1px var(--primary) }
.choices small { display: block; color: var(--muted-foreground) }
