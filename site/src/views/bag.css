.none-left { filter: grayscale(1); opacity: 0.4 }
.beckons .errand-art { animation: wiggle 1.6s infinite }
.beckons button { background: var(--sun) }
@keyframes wiggle { 10%, 30% { rotate: -12deg } 20%, 40% { rotate: 12deg } 50% { rotate: 0deg } }

.opened {
  --sticker: clamp(5.4rem, 14vw, 8rem);
  width: min(48rem, 100vw - 1.5rem);
  max-width: none;
  overflow-x: hidden;
  background: repeating-conic-gradient(at 50% 40%, #ffffff40 0 7.5deg, transparent 0 15deg), var(--sun);
  text-align: center;
}

.packet { position: relative }
h2 { font-size: 1.8rem; animation: fade 0.3s 1.2s backwards }
ul { display: flex; flex-wrap: wrap; justify-content: center; gap: 0.8rem; margin: 1rem 0 0; padding: 0 }
footer { display: flex; align-items: end; justify-content: center; gap: 0.8rem }

/* A warning wraps to fit its tile or its button, so that nothing beside it moves. */
:is(.bag, .another) > :global(.ending-warning) { width: 100%; margin: 0.2rem 0; grid-column: 1 / -1; contain: inline-size; font-weight: 700; line-height: 1.25; text-align: center }

/* The wrapper is drawn twice, and cut so that its top can be torn away from the rest. */
.wrapper { position: absolute; top: 1rem; left: calc(50% - 5rem); width: 10rem; pointer-events: none }
.wrapper span { position: absolute; width: 100%; opacity: 0 }
.wrapper > :first-child { clip-path: inset(0 0 83%); animation: tear 0.45s ease-in }
.wrapper > :last-child { clip-path: inset(17% 0 0); animation: drop 0.6s ease-in }

.find { display: grid; width: var(--sticker); margin: 0; align-content: start; gap: 0.3rem; animation: flip 0.35s 0.45s backwards }
.find:nth-child(2) { animation-delay: 0.6s }
.find:nth-child(3) { animation-delay: 0.75s }
.find:nth-child(4) { animation-delay: 0.9s }
.find:nth-child(5) { animation-delay: 1.05s }
.find strong { justify-self: center; padding: 0 0.7rem; border-radius: 1rem; background: #ffffffa0 }
.is-new strong { background: var(--need); color: white }
.find small { color: var(--ink); font-size: 0.75rem; line-height: 1.25 }

@keyframes tear { from { opacity: 1 } 70% { opacity: 1 } to { translate: 7rem -2rem; rotate: 25deg } }
@keyframes drop { from, 60% { opacity: 1; translate: 0 0 } to { translate: 0 6rem } }
@keyframes flip { from { transform: perspective(30rem) rotateY(90deg) scale(0.7); opacity: 0 } }
@keyframes fade { from { opacity: 0 } }
