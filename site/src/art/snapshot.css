svg { display: block; width: 100%; }
text { font-family: var(--font-heading); font-style: italic; font-weight: 700; fill: #fffdf4; stroke: var(--ink); stroke-width: 3.5; stroke-linejoin: round; paint-order: stroke; }

/* It's a photograph, so its subject holds still. */
svg :global(.alien *) { animation: none; }
