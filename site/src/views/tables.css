.report { --sticker: 2rem; --background: white; display: grid; grid-template-columns: minmax(0, 1fr); gap: 0.4rem }
h3 small { font-weight: 400 }
.yours { font-weight: 800 }
.standings :global(tr:has(.yours)) { --row-background: #fff3c9 }

/* The table would leave a wide gap after the day, and the pictures need the room. */
@media (width > 40rem) {
  .swap-log :global(:is(th, td):nth-child(2)) { padding-inline-start: 0.75rem }
}

@media (max-width: 40rem) {
  .swap-log :global(td:has(.exchange)) { order: 1; flex-basis: 100% }
  .standings :global(:is(th, td)) { padding-inline: 0.2rem; font-size: 0.75rem }
}

/* Six columns fit a phone only if those that aren't sorted keep no room for an arrow. */
@media (max-width: 28rem) {
  .standings :global(th:not([aria-sort]) svg) { display: none }
}
