.mat { display: grid; grid-template-columns: repeat(2, minmax(0, 1fr)); gap: 0.6rem }

.pile { padding: 0.4rem 0.55rem 0.6rem; border-radius: 10px; background: #f7f1e3 }
.pile-get { background: #e9f3f6 }

h3 { font-size: 1rem }
h3 small { font-weight: 400 }
h4 { margin: 0.3rem 0; color: var(--muted-gray); font-size: 0.75rem; font-weight: 700 }

.tiles { display: flex; flex-wrap: wrap; gap: 0.45rem 0.35rem }
.need { --sticker: 3.85rem }
.got { --sticker: 2.5rem }

.pick { display: grid; width: 3.85rem; align-content: start; justify-items: center }
.pile-give .pick { margin-bottom: 0.25rem }

.tile { position: relative; display: grid; gap: 0; width: var(--sticker); padding: 0; border-radius: 8px; background: none; transition: translate 0.12s }
.tile:hover:enabled { translate: 0 -2px }
.tile:disabled { opacity: 0.4 }
.sealed { width: 2rem }

/* A small tile is as wide as a large one, which leaves room for its name. */
.got .pick .tile { width: 100%; justify-content: center; justify-items: center }
.tile-name { color: var(--ink); font-size: 0.6rem; font-weight: 400; letter-spacing: -0.02em; line-height: 1rem; white-space: nowrap }

.where { width: 100%; margin-top: 2px; border-radius: 1rem; color: var(--muted-gray); font-size: 0.65rem; line-height: 0.9rem; text-align: center }
.spare { background: var(--need); color: white; font-weight: 700 }
.for-fence { background: var(--ink); color: white; font-weight: 700 }

.pick > .where { margin-top: 6px }

/* Each button takes half of the width, so that a finger can hit it, and the count lies over them. */
.copies { position: relative; display: flex; width: 100%; margin-top: 3px; border-radius: 8px; background: white; color: var(--muted-gray); font-weight: 700 }
.copies.picked { background: var(--sun); color: var(--ink) }
.copies button { display: block; flex: 1; height: 1.75rem; min-height: 0; padding: 0 0.45rem; border-radius: inherit; background: none; color: inherit; font: inherit; text-align: start; touch-action: manipulation }
.copies button:last-child { text-align: end }
.copies button[aria-disabled="true"] { opacity: 0.3 }
.copies output { position: absolute; inset: 0; font-size: 0.85rem; line-height: 1.75rem; text-align: center; pointer-events: none }

/* The bar stays in sight while the piles scroll. */
.offer-bar {
  position: sticky;
  bottom: 0;
  z-index: 2;
  display: flex;
  padding: 0.45rem 0 0.65rem;
  align-items: center;
  justify-content: space-between;
  gap: 0.8rem;
  background: white;
}

.offer-bar button { flex: none; padding-inline: 1.3rem; font-size: 1rem }
.offer-bar small { color: inherit; font-weight: 400 }
.summary { font-weight: 700 }

@media (max-width: 40rem) {
  .mat { grid-template-columns: minmax(0, 1fr) }

  /* The longer label goes above its time, which leaves room for the words beside it. */
  .offer-bar .asking { height: auto; padding: 0.3rem 0.6rem; flex-direction: column; gap: 0; line-height: 1.15 }
}
