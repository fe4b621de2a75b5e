.album {
  container-type: inline-size;
  display: grid;
  align-content: start;
  gap: 0.4rem;
  padding: 0.6rem 0.7rem 0.7rem;
  border: var(--outline);
  border-radius: 6px 18px 18px 6px;
  background: #c9362b;
  box-shadow: inset 5px 0 #00000026, var(--drop);
}

header { display: flex; align-items: baseline; justify-content: space-between; padding-inline: 0.4rem; color: white }
h2 { color: inherit; font-size: 1.15rem }
.album-count { font-weight: 700 }

@media (min-width: 62.01rem) and (min-height: 46rem) {
  .album { position: sticky; top: 0.5rem }
}

.album-page {
  --sticker: calc((100cqw - 1.2rem) / 6 - 0.35rem);
  display: grid;
  grid-template-columns: auto 1fr auto;
  align-items: center;
  gap: 0.25rem;
  padding: 0.3rem 0.6rem 0.55rem;
  border-radius: 8px;
  background: var(--theme-paper);
}

h3 { font-size: 0.9rem }
.weekday { justify-self: start; padding-inline: 0.4rem; border-radius: 1rem; color: var(--muted-gray); font-size: 0.75rem }
.wanted { background: var(--ink); color: white; font-weight: 700 }
.page-status { grid-column: 3; font-size: 0.8rem }
.finished { background: linear-gradient(115deg, #ffe37a, #fff8d9 45%, #ffd23f) }
.finished .page-status { font-weight: 800 }

ul { display: flex; grid-column: 1 / -1; justify-content: space-between; margin: 0; padding: 0; list-style: none }
li { margin: 0 }

.stuck { position: relative; animation: press 0.35s }
li:nth-child(3n) .stuck { rotate: 1.5deg }
li:nth-child(4n + 1) .stuck { rotate: -1.5deg }
@keyframes press { from { scale: 1.3; opacity: 0 } }

.spare-count {
  position: absolute;
  top: -0.3rem;
  right: -0.25rem;
  padding: 0 0.3rem;
  border-radius: 1rem;
  background: var(--ink);
  color: white;
  font-size: 0.7rem;
  font-weight: 700;
}

.space {
  position: relative;
  display: grid;
  width: var(--sticker);
  height: calc(var(--sticker) * 1.195);
  align-content: space-between;
  gap: 0;
  justify-items: center;
  padding: 0.2rem 0 0.1rem;
  border: 1.5px dashed #2d244066;
  border-radius: calc(var(--sticker) * 0.12);
  background: none;
  opacity: 1;
}

.shadow { width: calc(var(--sticker) * 0.76); filter: brightness(0); opacity: 0.13 }
.space-name { color: var(--muted-gray); font-size: calc(var(--sticker) * 0.138); line-height: 1.4; white-space: nowrap }

.space:hover:not([aria-disabled="true"]) { background: #ffffffa0 }

.holders { position: absolute; top: -0.35rem; right: -0.2rem; display: flex }
.holders span { width: calc(var(--sticker) * 0.34); margin-left: calc(var(--sticker) * -0.15); overflow: hidden; border: 1.5px solid var(--need); border-radius: 50%; background: white }
.holders :global(svg) { display: block; scale: 1.3; translate: 0 8% }
