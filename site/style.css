@import "stet/look";

@palette { color: #d8392b; gray: warm }

:root {
  --font-sans: ui-rounded, "Trebuchet MS", Arial, sans-serif;
  --font-heading: var(--font-sans);
  --ink: #2d2440;
  --sticker: 8.5rem;
}

/* Each page of the album has a color for its stickers, and a paler one for its paper. */
.theme-0 { --theme: #86dbe8; --theme-paper: #dcf4f7 }
.theme-1 { --theme: #bfe58a; --theme-paper: #e9f5d5 }
.theme-2 { --theme: #f5c68f; --theme-paper: #fbead4 }
.theme-3 { --theme: #ffb3bd; --theme-paper: #ffe4e6 }
.theme-4 { --theme: #8a86dd; --theme-paper: #e4e2fa }
