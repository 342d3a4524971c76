.finder { display: grid; gap: 0.5rem; padding: 0.8rem 1rem 0.5rem; border-bottom: 3px double var(--ink); }
input { width: 100%; background-color: #fffdf4; }
.channels { display: flex; flex-wrap: wrap; gap: 0.25rem; }
.channels button {
  flex: auto; justify-content: center; padding: 0.3rem 0.2rem; font-size: 0.8rem; font-weight: 700; text-align: center;
  color: var(--show); border: 1.5px solid; border-radius: 0.6rem / 0.8rem;
}
.channels button[aria-pressed="true"] { color: white; background: var(--show); border-color: var(--show); }
.tally { font-size: 0.85rem; }

.episodes { position: relative; flex: 1; padding: 0; overflow-y: auto; list-style: none; }
.episode {
  display: grid; grid-template-columns: auto 1fr; gap: 0.3rem 0.6rem; align-items: center;
  margin: 0; padding: 0.65rem 1rem; border-bottom: 1px solid var(--rule);
}
.episode > :global(:nth-child(n + 3)) { grid-column: 1 / -1; }
.year { padding: 0.15rem 0.45rem; font-size: 0.85rem; font-weight: 700; color: white; background: var(--show); border-radius: 30% / 40%; }
.billing { display: flex; flex-wrap: wrap; gap: 0 0.6rem; align-items: baseline; justify-content: space-between; }
h3 { font-size: 1.1rem; font-weight: 700; }
.billing span { font-size: 0.62rem; color: var(--show); }
.scene { font: 0.98rem / 1.35 var(--font-heading); }
mark { padding: 0 0.1em; font-style: italic; color: inherit; background: #fbe08a; }

.in-transit { --show: var(--faded); color: var(--faded); background: repeating-linear-gradient(-45deg, #0000000b 0 6px, transparent 6px 12px); }
.in-transit mark { background: none; }
.delay { display: flex; gap: 0.35rem; align-items: center; font-size: 0.82rem; font-weight: 700; color: var(--teal); }
.partway .delay { color: var(--pen); }
.in-transit .delay { color: var(--tomato); }

@media (width < 20em) { /* cramped phone */
  /* Large type wraps the finder, which would squeeze the scenes below the 200 pixels that README.md
     promises them. That's in pixels at any font size, and test/measures.mjs checks it. */
  .episodes { min-height: 200px; }
  .finder, .episode { padding-inline: 0.5rem; }
  .episode { grid-template-columns: minmax(0, 1fr); justify-items: start; }
}
