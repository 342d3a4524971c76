/* The test of the longest quotation tries the windows where two and three cards of 17rem first fit. */
.postcards { display: grid; grid-template-columns: repeat(auto-fit, minmax(min(17rem, 100%), 1fr)); gap: 1.75rem; align-items: start; width: 100%; }
.postcard { position: relative; display: grid; gap: 0.6rem; padding: 0.7rem; color: var(--ink); text-align: left; background: #fffaec; box-shadow: var(--lift); rotate: -1deg; }
.postcard:nth-child(even) { rotate: 1deg; }
.back { min-height: 9.5rem; padding: 0 0.3rem; }
.postmark { float: right; margin-left: 0.5rem; font-size: 0.68rem; }
/* The quotation and its credit keep to one column, beside the postmark. */
.quotation { display: flow-root; }
blockquote { padding: 0; font: italic 700 1.08rem / 1.2 var(--font-heading); color: var(--pen); border: 0; }
.credit { margin-top: 0.25rem; font: 0.8rem / 1.25 var(--font-heading); color: var(--faded); }
.sender { margin: 0.2rem 0 0.6rem; font: italic 1rem var(--font-heading); color: var(--pen); }
.letter { font: 0.85rem / 1.35 var(--typewriter); }
cite { font-style: normal; white-space: nowrap; color: var(--faded); }
.verdict { padding: 0.4rem 0.6rem; font-size: 0.85rem; background: color-mix(in srgb, var(--fit) 35%, transparent); border-radius: 0.3rem; }
.star { position: absolute; top: -1.1rem; right: -0.7rem; rotate: 14deg; }
.star :global(svg) { width: 3.4rem; height: 3.4rem; fill: #ffd23f; stroke-width: 1.1; }

@media (min-width: 62.5em) { /* three postcards abreast */
  .postcards { grid-template-columns: repeat(3, minmax(0, 1fr)); }
}

@media (prefers-reduced-motion: no-preference) {
  .postcard { animation: drop 0.45s ease-out backwards; }
  .postcard:nth-child(3n + 2) { animation-delay: 0.2s; }
  .postcard:nth-child(3n) { animation-delay: 0.4s; }
}

@keyframes drop { from { opacity: 0; translate: 0 -3rem; } }

@media (width < 20em) { /* cramped phone */
  .postmark { float: none; display: flex; justify-content: end; }
  cite { white-space: normal; }
}
