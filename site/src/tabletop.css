.tabletop {
  display: grid;
  grid-template-columns: 1fr auto 1fr;
  gap: 1.25rem;
  padding: 1.25rem;
  border: 6px solid #5b4229;
  border-radius: 12px;
  background:
    linear-gradient(#ffffff0d 1px, transparent 1px) 0 0 / 2rem 2rem,
    linear-gradient(90deg, #ffffff0d 1px, transparent 1px) 0 0 / 2rem 2rem,
    radial-gradient(#3f6139, #28432a);
  color: #fff;
}

.force { display: grid; gap: .75rem; align-content: start; overflow-wrap: anywhere }
.heading { display: flex; gap: 1rem; align-items: baseline; justify-content: space-between }
ul { display: grid; grid-template-columns: repeat(auto-fill, minmax(8.5rem, 1fr)); gap: .6rem; margin: 0; padding: 0; list-style: none }

.tray { display: grid; align-content: start; padding: .55rem .7rem .7rem; border-top: 4px solid var(--side); border-radius: 6px; background: var(--card); color: var(--foreground); box-shadow: 0 2px 4px #0006 }
.tray small { color: var(--muted-foreground) }
.tray .badge { justify-self: start; margin-top: .3rem }
.figures { display: flex; flex-wrap: wrap; gap: 3px; margin-top: .45rem }
i { width: .7rem; aspect-ratio: 1; border-radius: 50%; background: var(--side); box-shadow: inset 0 -2px #0004 }
i:only-child { width: 1.3rem }

.versus { display: grid; gap: .15rem; place-content: center; justify-items: center; padding-inline: 1rem; border-inline: 2px dashed #fff4 }
.versus :global(svg) { width: 2rem; height: 2rem; color: var(--brass) }
.versus small { color: inherit }

@media (max-width: 48rem) {
  .tabletop { grid-template-columns: 1fr; padding: .75rem }
  .versus { padding-block: .6rem; border-block: 2px dashed #fff4; border-inline: 0 }
}

@media print {
  .tabletop { background: none; color: inherit }
}
