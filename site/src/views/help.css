.help { width: min(40rem, 100vw - 1.5rem); max-width: none; background: var(--paper); text-align: start }
h2 { font-size: 1.6rem; outline: none }

dl { display: grid; margin: 0.8rem 0 0; grid-template-columns: 1fr; gap: 0.8rem }
dl > div { display: block }
dt { display: flex; align-items: center; gap: 0.5rem; color: var(--ink); font-size: 1rem; font-weight: 800 }
dt :global(svg) { width: 1.8rem; height: 1.8rem; padding: 0.3rem; border-radius: 50%; background: var(--sun) }
dd { margin: 0 0 0 2.3rem }

@media (max-width: 40rem) {
  :global(.top-bar) .help-label { display: none }
}
