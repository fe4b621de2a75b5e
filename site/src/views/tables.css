.report { --sticker: 2rem; --background: white; display: grid; grid-template-columns: minmax(0, 1fr); gap: 0.4rem }
h3 small { font-weight: 400 }
.yours { font-weight: 800 }
.standings :global(tr:has(.yours)) { --row-background: #fff3c9 }

@media (max-width: 40rem) {
  .standings :global(:is(th, td)) { padding-inline: 0.2rem; font-size: 0.75rem }
}
