.sticker {
  box-sizing: border-box;
  display: grid;
  width: var(--sticker);
  padding: calc(var(--sticker) * 0.045);
  padding-bottom: 0;
  border-radius: calc(var(--sticker) * 0.12);
  background: white;
  box-shadow: 0 0 0 1px #2d24401f, 0 2px 4px #2d244033;
  color: var(--ink);
}

.thumbnail { padding: calc(var(--sticker) * 0.055) }

.sticker .creature {
  border-radius: calc(var(--sticker) * 0.08);
  background: repeating-conic-gradient(#ffffff38 0 15deg, transparent 0 30deg), var(--theme);
}

.sticker-name {
  font-size: calc(var(--sticker) * 0.138);
  font-weight: 700;
  letter-spacing: -0.02em;
  line-height: calc(var(--sticker) * 0.24);
  text-align: center;
  white-space: nowrap;
}

.creature {
  display: block;
  width: 100%;
  height: auto;
  stroke: var(--ink);
  stroke-width: 2.5;
  stroke-linecap: round;
  stroke-linejoin: round;
}

.pupil { fill: var(--ink); stroke: none }
