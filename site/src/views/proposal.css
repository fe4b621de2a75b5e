.proposal {
  --sticker: 2.6rem;
  display: flex;
  padding: 0.45rem 0.6rem;
  flex-wrap: wrap;
  align-items: center;
  gap: 0.4rem 0.8rem;
  border: 2px dashed var(--ink);
  border-radius: 10px;
  background: #fff3c9;
}

.lapsed { padding: 0.45rem 0.6rem; border: 2px dashed #6f6685; border-radius: 10px; color: var(--muted-gray); font-size: 0.85rem }
.terms { flex: 1 1 10rem; font-size: 0.85rem }
.proposal button { background: var(--need); color: white }
