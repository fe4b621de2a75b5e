.exchange, .bundle { display: inline-flex; align-items: center; gap: 0.2rem }

/* Where a swap is too wide for its place, what's got goes under what's given. */
.exchange { flex-wrap: wrap }
.arrow { padding-inline: 0.15rem; font-weight: 800 }
.sealed { width: calc(var(--sticker) * 0.75) }

.proposal {
  --sticker: 2.6rem;
  display: flex;
  padding: 0.45rem 0.6rem;
  flex-wrap: wrap;
  align-items: center;
  gap: 0.4rem 0.8rem;
  border: 2px dashed var(--ink);
  border-radius: 10px;
  background: #fff3c9;
}

.lapsed { padding: 0.45rem 0.6rem; border: 2px dashed #6f6685; border-radius: 10px; color: #5b5270; font-size: 0.85rem }
.terms { flex: 1 1 10rem; font-size: 0.85rem }
.proposal button { background: var(--need); color: white }
.duplicate-warning, .ending-warning, .peel-warning, .withdrawal-warning { color: #b02a20; font-size: 0.8rem }

.news { --sticker: 1.9rem; padding-inline: 0.3rem }
h2 { font-size: 0.9rem }
ul { display: flex; margin: 0.3rem 0 0; padding: 0; flex-wrap: wrap; gap: 0.4rem; list-style: none }
li, .news p { display: flex; margin: 0; padding: 0.3rem 0.6rem; align-items: center; gap: 0.5rem; border-radius: 10px; background: #f3ead6; font-size: 0.8rem }
.news p { width: fit-content; margin-top: 0.3rem; flex-wrap: wrap }
