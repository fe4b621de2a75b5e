.exchange, .bundle { display: inline-flex; align-items: center; gap: 0.2rem }

/* Where a swap is too wide for its place, what's got goes under what's given. */
.exchange { flex-wrap: wrap }
.arrow { padding-inline: 0.15rem; font-weight: 800 }
.sealed { width: calc(var(--sticker) * 0.75) }
