/* The link covers its whole row. */
li { position: relative }
li a { color: inherit; font-weight: 600; text-decoration: none }
li a::after { content: ""; position: absolute; inset: 0 }
li:hover a { color: var(--primary-text); text-decoration: underline }

@media (min-width: 40rem) {
  .stage { min-width: 6rem; text-align: end }
}

@media (max-width: 40rem) {
  li { flex-wrap: wrap; row-gap: .25rem; justify-content: space-between }
  li > div { flex-basis: 100% }
}
