.fence {
  --sticker: 3.85rem;
  display: grid;
  overflow: hidden;
  grid-template-columns: auto minmax(0, 1fr);
  gap: 0.55rem 0;
  padding-bottom: 0.65rem;
  border: var(--outline);
  border-radius: 16px;
  background: var(--theme-paper);
  box-shadow: var(--drop);
  scroll-margin-block: 0.7rem;
}

/* It has a row of its own among the errands, under the bell. */
.fence-link { margin-bottom: -0.35rem; padding: 0.2rem 0.4rem; grid-column: 1 / -1; justify-self: end; color: var(--need); font-size: 0.875rem; font-weight: 700; text-decoration: underline }

.scene { height: 6.6rem; grid-column: 1 / -1; border-bottom: var(--outline) }
.scene > :global(svg) { display: block }

header { grid-column: 1 / -1; padding-inline: 0.8rem }
h2 { font-size: 1.15rem; line-height: 1.25 }
header small { color: var(--muted-gray) }

ul { display: flex; margin: 0; padding: 0.2rem 0.8rem 0; gap: 0.5rem; list-style: none }
li { display: grid; margin: 0; align-content: start; gap: 6px }

.choice { position: relative; display: grid; padding: 0; border-radius: 8px; background: none; opacity: 1; transition: translate 0.12s }
.choice:hover:enabled { translate: 0 -2px }
.has-spare .choice:disabled { opacity: 0.65 }
li:not(.has-spare) .choice { filter: grayscale(1); opacity: 0.45 }

.spares { border-radius: 1rem; color: var(--muted-gray); font-size: 0.65rem; line-height: 0.9rem; text-align: center }
.has-spare .spares { background: var(--need); color: white; font-weight: 700 }

footer { display: flex; padding-inline: 0.8rem; align-items: center; justify-content: space-between; gap: 0.8rem }
footer p { font-weight: 700 }
footer button { flex: none; font-size: 1rem }
footer small { color: inherit; font-weight: 400 }

@media (max-width: 46rem), (62rem < width <= 78rem) {
  .fence { grid-template-columns: minmax(0, 1fr) }
}

/* Six won't go in a row on a phone, so they go in two rows of three. */
@media (max-width: 30rem) {
  .fence { --sticker: 4.4rem }
  header, footer { padding-inline: 0.5rem }
  ul { display: grid; grid-template-columns: repeat(3, auto); justify-content: center; gap: 0.6rem 1rem }
}
