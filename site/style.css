@import "stet/look";

/* The build works out the page's colors from this one. */
@palette { color: #2b5797; gray: warm }

:root {
  --font-heading: "Iowan Old Style", "Palatino Linotype", Palatino, Charter, Georgia, serif;
  --banner: #17233a;
  --brass: #e2b457;
  --paper: light-dark(#f7f3ea, #14130f);
}

body { background: var(--paper) }

/* These hold names that people typed, which may have no spaces. */
h1, h2, h3, p, bdi, .toast { overflow-wrap: anywhere }

/* The frame */
.shell > header { background: var(--banner) }
.shell > header a { text-decoration: none }
.shell > header nav a:is([aria-current], :hover) { background: #ffffff1a }
.shell > main { max-width: 68rem }
.brand { font-family: var(--font-heading); font-size: 1.1rem }
.brand svg { color: var(--brass) }

/* A tablet has the menu in the top bar, but no room for the name beside it. */
@media (48rem < width < 62rem) {
  .brand span { display: none }
}

@media (max-width: 48rem) {
  .shell > header nav { background: var(--banner) }
  .shell > header nav a { position: relative }
  nav .count { position: absolute; top: .2rem; inset-inline-start: calc(50% + .6rem) }
  .toasts { --toasts-inset: auto 1rem 4.5rem auto }  /* This keeps them off the menu, as `bar_clearance` in conversation.stet does messages. */
}

.desk-links { display: flex; gap: clamp(.75rem, 3vw, 1.5rem); overflow-x: auto; border-bottom: 1px solid var(--border) }
.desk-links a { padding-block: .5rem; color: var(--muted-foreground); font-weight: 500; text-decoration: none; white-space: nowrap }
.desk-links a[aria-current] { color: var(--foreground); box-shadow: inset 0 -2px var(--primary) }

/* Parts that several screens use */
.ours { --side: light-dark(#3565ad, #7aa5e8) }
.theirs { --side: light-dark(#c2572b, #ee9368) }
.list.card { padding: .25rem 1.25rem }
.list small { white-space: normal }
.list li { overflow-wrap: anywhere }
.field-pair { display: grid; grid-template-columns: 1fr 1fr; gap: 1rem }
.total { font-family: var(--font-heading); font-size: 1.4rem; white-space: nowrap }
.armies { display: grid; grid-template-columns: repeat(auto-fit, minmax(min(24rem, 100%), 1fr)); gap: 1rem; align-items: start }
.army .list { margin-block: .5rem 0 }
.must-play { width: fit-content; margin-top: .25rem; font-size: .85rem; font-weight: 400 }
.limit-field label { display: flex; gap: .6rem; align-items: center; white-space: nowrap }
.limit-field input { flex: 1; width: 0; max-width: 10rem }
.count { padding: 0 .45em; border-radius: 1em; background: var(--brass); color: var(--banner); font-size: .75rem; font-weight: 700 }
.player-number { display: inline-block; padding: .1em .45em; border-radius: .3em; outline: 1px solid var(--brass); outline-offset: -1px; background: var(--banner); color: var(--brass); font: 700 max(.75rem, .6em) / 1.4 var(--font-sans); white-space: nowrap; vertical-align: .1em }
.stats { gap: 1rem }
.stats > div { padding: 1rem 1.25rem; border: 1px solid var(--border); border-radius: var(--radius); background: var(--card); overflow-wrap: anywhere }
.table-card { --background: var(--card) }
.short-form { max-width: 30rem }

/* Signing in */
.welcome { display: grid; grid-template-columns: repeat(auto-fit, minmax(min(24rem, 100%), 1fr)); align-items: center; min-height: 100dvh }
.welcome > .sign-in { width: calc(100% - 2rem); margin-block: 2rem }
.pitch { display: grid; gap: 1rem; align-content: center; align-self: stretch; padding: clamp(1.5rem, 6vw, 5rem); background: var(--banner); font-size: 1.1rem }
.pitch > svg { width: 3.5rem; height: 3.5rem; color: var(--brass) }
.pitch > * { margin: 0 }
.pitch h1 { font-size: clamp(2rem, 4vw, 3rem) }
.pitch ol { display: grid; gap: .5rem; padding-inline-start: 1.5rem; list-style: decimal }
.pitch li::marker { color: var(--brass); font-weight: 700 }
.sign-in { width: 100%; max-width: 24rem; margin-inline: auto }
.signed-out { visibility: hidden }
.sign-in-again { width: 26rem; border: 0; background: none; box-shadow: none }
.sign-in-again[open] { display: grid; gap: 1rem }
.sign-in-again > .row { order: -1 }
.sign-in-again::backdrop { background: var(--background) }
fieldset[name=code] { display: contents }
