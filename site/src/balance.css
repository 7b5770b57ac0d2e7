.balance { display: grid; grid-template-columns: auto 1fr auto; gap: .3rem .6rem; align-items: center }
span { color: var(--muted-foreground); font-size: .8rem }
strong { font-variant-numeric: tabular-nums; text-align: end }
.bar { display: flex; height: 1rem }
i { border-inline-end: 2px solid var(--card); background: var(--side) }
