header { display: flex; flex-wrap: wrap; gap: 0.2rem 1.25rem; align-items: center; max-width: 92rem; min-height: 3.4rem; margin: auto; padding: 0.5rem 1.25rem; outline: none; }
h1 { font: italic 900 1.5rem var(--font-heading); color: var(--mustard); text-shadow: 2px 2px 0 #7b2a20; }
.dateline { margin-right: auto; color: var(--mint); }
.ghost { color: var(--mint); }
.ghost:hover { color: var(--paper); background: var(--teal); }

.lamps { display: flex; gap: 0.25rem; }
.lamps span { width: 0.7rem; height: 0.7rem; background: var(--fit, none); border: 1.5px solid var(--fit, #5c8f8a); border-radius: 50%; }
.lamps span:nth-child(3n) { margin-right: 0.4rem; }
.lamps .awaited { --fit: #5c8f8a; }

@media (max-width: 46.25em) { /* one-column desk */
  header { gap: 0 0.5rem; justify-content: space-between; max-width: 32rem; padding-inline: 0.75rem; }
  h1 { width: calc(100% - 6.5rem); font-size: 1.1rem; }
  .dateline, .lamps { order: 1; }
  .clock, .edition { letter-spacing: 0.04em; }
  .lamps { gap: 2px; }
  .lamps span { width: 0.45rem; height: 0.45rem; }
  .lamps span:nth-child(3n) { margin-right: 2px; }
}
