.message { padding-inline-start: .75rem; border-inline-start: 3px solid var(--side); overflow-wrap: anywhere }

/* A notice's Read button scrolls a message this far from the window's top or bottom. Both have to be
   more than `bar_clearance` in conversation.stet (72px, or 4.5rem), or it wouldn't count as seen.
   The bottom one also leaves room for the reply field, above a phone's menu. */
.message { scroll-margin-block: 5rem 10rem }

.message p { margin: 0 }
form { display: grid; grid-template-columns: 1fr auto; gap: .5rem; align-items: start; max-width: none }
input { width: 100% }
