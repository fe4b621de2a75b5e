@import "stet/look";

@palette { color: #d8392b; gray: warm }

:root {
  --font-sans: ui-rounded, "Trebuchet MS", Arial, sans-serif;
  --font-heading: var(--font-sans);
  --ink: #2d2440;
  --paper: #fdf6e7;
  --sun: #ffd23f;
  --need: #1c7f4b;
  --warning-red: #b02a20;
  --muted-gray: #5b5270;
  --outline: 2px solid var(--ink);
  --drop: 0 4px 0 #2d244030;
  color-scheme: light;
}

body { background: var(--paper) }
.light { min-height: 100dvh; background: var(--paper); color: var(--ink) }
h1, h2, h3, p { margin: 0 }
h1, h2, h3 { color: var(--ink); font-weight: 800 }
dialog { border: var(--outline); border-radius: 18px; color: var(--ink) }
.packet-art { display: block; width: 100% }

/* Each level leaves some buttons out, and :where lets any view's own rule win over these.
   A .plain or .ghost button has no body to press, and a tab is drawn as a classmate. */
button:where(:not(.plain, .ghost, [role="tab"])) {
  &:active:enabled { translate: 0 2px; box-shadow: none }

  /* A table's headings and a toast's × keep the look that Stet gives them. */
  &:where(:not(th *, .toast *)) {
    align-items: center;
    border: var(--outline);
    border-radius: 10px;
    box-shadow: 0 2px 0 var(--ink);
    font-weight: 700;

    /* A .primary or .danger button has its color from the palette. */
    &:where(:not(.primary, .danger)) { background: #fff3c9 }
  }
}

/* Stet's own notices have white text, which can't be read on a cream button. */
[role="alert"] button { color: var(--ink) }

@media (prefers-reduced-motion: reduce) {
  *, ::before, ::after { animation: none !important; transition: none !important }
}

/* Each page of the album has a color for its stickers, and a paler one for its paper. */
.theme-0 { --theme: #86dbe8; --theme-paper: #dcf4f7 }
.theme-1 { --theme: #bfe58a; --theme-paper: #e9f5d5 }
.theme-2 { --theme: #f5c68f; --theme-paper: #fbead4 }
.theme-3 { --theme: #ffb3bd; --theme-paper: #ffe4e6 }
.theme-4 { --theme: #8a86dd; --theme-paper: #e4e2fa }

/* The line stays in sight while the page scrolls. */
.unsaved { position: sticky; top: 0; z-index: 3; padding: 0.25rem 0.5rem; background: var(--warning-red); color: white; font-size: 0.875rem; font-weight: 700; text-align: center }

/* The album lies open on the left, and everything else is to its right. A phone has it last. */
.school-day {
  display: grid;
  max-width: 86rem;
  margin: auto;
  padding: 0.25rem 1rem 1rem;
  grid-template-columns: minmax(0, 39fr) minmax(0, 61fr);
  align-items: start;
  gap: 1rem;
}

.recess { display: grid; order: 1; grid-template-columns: minmax(0, 1fr); gap: 0.7rem }

@media (max-width: 62rem) {
  .school-day { max-width: 46rem; padding-inline: 0.5rem; grid-template-columns: minmax(0, 1fr) }
  .recess { order: 0 }
}

/* An errand is something to do other than swapping. It has a picture, a line of text and a button. */
.errands { display: grid; grid-template-columns: repeat(3, 1fr); gap: 0.6rem }
.errands:has(.ending-warning) { align-items: start }

.errand {
  display: grid;
  padding: 0.4rem 0.6rem 0.55rem;
  grid-template-columns: auto 1fr;
  align-items: center;
  gap: 0.15rem 0.6rem;
  border: var(--outline);
  border-radius: 14px;
  background: white;
}

.errand-art { width: 2.6rem; grid-row: span 2 }
.errand p { font-size: 0.875rem; font-weight: 700 }
.errand button { height: 2rem; min-height: 0; padding-inline: 0.4rem }
.errand button small { color: inherit; font-weight: 400 }

/* The tiles have least room just as they get their pictures beside them, or the album. */
@media (40rem < width <= 42rem), (62rem < width <= 67rem) {
  .errand { padding-inline: 0.4rem; column-gap: 0.3rem }
  .errand-art { width: 2rem }
}

@media (max-width: 40rem) {
  .errands { grid-template-columns: repeat(3, minmax(0, 1fr)); gap: 0.3rem }
  .errand { padding-inline: 0.3rem; grid-template: auto 1fr auto / minmax(0, 1fr); justify-items: center; text-align: center }
  .errand-art { display: flex; width: auto; height: 2rem; grid-row: auto }
  .errand-art svg { width: auto; height: 100% }
  .errand p { margin-inline: -0.3rem; font-size: 0.68rem; letter-spacing: -0.025em }
  .errand button { width: 100%; height: 2.6rem; padding-inline: 0; flex-direction: column; gap: 0; font-size: 0.8rem; line-height: 1.15 }
}

/* A sticker that's been picked, on the mat or at the fence. */
button:is(.tile, .choice)[aria-pressed="true"] { background: var(--sun); box-shadow: 0 0 0 3px var(--sun), 0 0 0 5px var(--ink); z-index: 1 }
button:is(.tile, .choice)[aria-pressed="true"]::after {
  content: "✓";
  position: absolute;
  top: -0.5rem;
  right: -0.5rem;
  width: 1.15rem;
  border-radius: 50%;
  background: var(--ink);
  color: white;
  font-size: 0.7rem;
  line-height: 1.15rem;
  text-align: center;
}

/* A report is one of the last day's panels. */
.report { padding: 0.8rem 1rem; border: var(--outline); border-radius: 16px; background: white; box-shadow: var(--drop) }
.report h3 { font-size: 1.15rem }
