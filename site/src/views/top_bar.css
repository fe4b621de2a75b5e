.top-bar {
  display: flex;
  max-width: 86rem;
  margin: auto;
  padding: 0.5rem 1rem;
  flex-wrap: wrap;
  align-items: center;
  gap: 0.3rem 1rem;
}

h1 { margin-right: auto; font-size: 1.5rem; letter-spacing: -0.03em }
nav { display: flex }
.when { display: flex; align-items: center; gap: 0.8rem }
.date, .points { font-weight: 700; white-space: nowrap }
.points { padding: 0.15rem 0.7rem; border: var(--outline); border-radius: 1rem; background: var(--sun) }

.days { display: flex; gap: 2px }
.days span { width: 1.15rem; border-radius: 4px; background: #2d244014; font-size: 0.65rem; line-height: 1.35rem; text-align: center }
.days span:nth-child(5n):not(:last-child) { margin-right: 0.35rem }
.days .past { background: #6f6685; color: white }
.days .today { background: #c9362b; color: white; font-weight: 800; scale: 1.15 }

@media (max-width: 62rem) {
  .top-bar { max-width: 46rem; padding-inline: 0.5rem; column-gap: 0.4rem }
  h1 { font-size: 1.1rem }
  .when { order: 1; flex: 1 0 100%; justify-content: space-between }
}

@media (max-width: 40rem) {
  .days span { width: 0.72rem; font-size: 0.55rem }
  .points { padding-inline: 0.5rem; font-size: 0.8rem }
}
