.verdict {
  display: grid;
  padding: 1.5rem 1rem;
  justify-items: center;
  gap: 0.4rem;
  outline: none;
  background: repeating-conic-gradient(#ffffff40 0 7.5deg, transparent 0 15deg), var(--sun);
  text-align: center;
}

.kicker { font-size: 0.8rem; font-weight: 700; letter-spacing: 0.08em; text-transform: uppercase }
h2 { font-size: clamp(1.8rem, 5vw, 2.8rem); letter-spacing: -0.03em; line-height: 1.1; text-shadow: 0.05em 0.05em 0 white }
.result { font-size: 1.1rem; font-weight: 700 }
.verdict > button, .verdict .row { margin-top: 0.6rem; justify-content: center }

.extremes { display: grid; grid-template-columns: repeat(auto-fit, minmax(17rem, 1fr)); gap: 0.7rem }

.swap-card { --sticker: 3rem; display: grid; grid-template-columns: 1fr auto; align-content: start; gap: 0.3rem }
.swap-card > :not(h3, b), .swap-card > :global(.exchange) { grid-column: 1 / -1 }
.profit { align-self: center; padding: 0 0.6rem; border-radius: 1rem; background: var(--need); color: white }
.loss { background: #c9362b }

.tier { --sticker: 4.4rem; margin-top: 0.6rem; padding: 0.5rem 0.7rem; border-radius: 10px; background: #f3efe6 }
.tier-legendary { --sticker: 6.5rem; background: linear-gradient(115deg, #ffe37a, #ffd0ea 30%, #c6f0ff 60%, #ffe37a) }
.tier-rare { --sticker: 5.4rem; background: linear-gradient(115deg, #d9dde8, #f7f8fb 45%, #cfd5e3) }
.tier-uncommon { background: #f9e2cc }

h4 { margin: 0 0 0.4rem; color: var(--ink); font-size: 1rem; font-weight: 800 }
h4 small { color: inherit; font-weight: 400 }
ul { display: flex; margin: 0; padding: 0; flex-wrap: wrap; gap: 0.4rem 0.5rem; list-style: none }
li { position: relative; margin: 0; text-align: center }
.pulled { font-size: 0.8rem; font-weight: 700 }
.stamp { position: absolute; top: -0.3rem; right: -0.3rem; padding: 0 0.35rem; border-radius: 4px; background: #c9362b; color: white; font-size: 0.7rem; font-weight: 700; rotate: 8deg }
