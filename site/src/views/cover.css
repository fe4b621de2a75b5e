.cover {
  --sticker: clamp(3.6rem, 15vw, 9rem);
  display: grid;
  min-height: 100dvh;
  padding: 2rem 1rem;
  place-content: center;
  justify-items: center;
  gap: 1rem;
  overflow: hidden;
  background: repeating-conic-gradient(at 50% 24%, #ffffff30 0 7.5deg, transparent 0 15deg), var(--sun);
  text-align: center;
}

.fan { display: flex; margin-bottom: calc(var(--sticker) * 0.4) }
.fan > div { margin-inline: -0.1rem; animation: deal 0.7s backwards; transition: scale 0.15s }
.fan > div:hover { scale: 1.1 }
.fan > :nth-child(1) { rotate: -13deg; translate: 0 22% }
.fan > :nth-child(2) { rotate: -8deg; translate: 0 7% }
.fan > :nth-child(3) { rotate: -3deg }
.fan > :nth-child(4) { rotate: 3deg }
.fan > :nth-child(5) { rotate: 8deg; translate: 0 7% }
.fan > :nth-child(6) { rotate: 13deg; translate: 0 22% }

@keyframes deal { from { rotate: 0deg; translate: 0 -40%; opacity: 0 } }

.gap {
  display: grid;
  width: var(--sticker);
  height: 100%;
  place-content: center;
  border: 3px dashed var(--ink);
  border-radius: calc(var(--sticker) * 0.12);
  background: #ffffff70;
  font-size: calc(var(--sticker) * 0.6);
  font-weight: 800;
}

h1 {
  font-size: clamp(2.3rem, 9vw, 5rem);
  letter-spacing: -0.04em;
  line-height: 1;
  text-shadow: 0.05em 0.05em 0 white;
}

.tagline { max-width: 36rem; font-size: 1.2rem }
.unreadable { padding: 0.4rem 1rem; border: var(--outline); border-radius: 10px; background: white; color: var(--warning-red); font-weight: 700 }

form { display: flex; flex-flow: row wrap; align-items: center; justify-content: center; gap: 1rem 1.5rem }
form button { height: 3.2rem; padding-inline: 2rem; font-size: 1.25rem }
label { display: flex; align-items: center; gap: 0.5rem }
input { width: 5rem; border: 2px solid var(--ink); background: white; text-align: center }
.hint { font-size: 0.875rem }
