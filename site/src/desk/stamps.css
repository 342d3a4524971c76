.stamps { display: grid; gap: 0.7rem; }
.rack {
  display: grid; grid-template: 1fr 1fr / repeat(4, minmax(0, 1fr)); grid-auto-flow: column; gap: 0.3rem 0.5rem;
  padding: 0.6rem; background: #6d3f24; border-radius: 0.6rem; box-shadow: inset 0 3px 8px #0007;
}

/* Each button is a rubber stamp: a wooden knob, and under it a block with an inky edge. */
.rack button { display: grid; grid-template-columns: 100%; gap: 0; padding: 0; background: none; transition: translate 0.1s, rotate 0.1s; }
.rack button::before { content: ""; width: 1.5rem; height: 0.7rem; margin: auto; background: #dba368; border-radius: 0.7rem 0.7rem 0.1rem 0.1rem; }
.rack span {
  display: grid; justify-items: center; padding: 0.25rem 0 0.1rem; font-size: 0.78rem; font-weight: 700;
  color: var(--need); background: var(--paper); border-bottom: 4px solid var(--need); border-radius: 0.3rem;
}
.rack :global(svg) { width: 1.2rem; height: 1.2rem; }
.rack button:hover:enabled { translate: 0 -2px; }
.rack button[aria-pressed="true"] { translate: 0 -4px; rotate: -4deg; opacity: 1; }
.rack button[aria-pressed="true"] span { color: white; background: var(--need); box-shadow: 0 0 0 2px var(--paper); }

/* Each home is a luggage tag. */
.tags { display: grid; grid-template-columns: repeat(2, minmax(0, 1fr)); gap: 0.5rem; }
.tags button {
  display: flex; gap: 0.35rem; align-items: center; justify-content: center; padding: 0.5rem 0.3rem;
  font-size: 0.88rem; font-weight: 700; color: var(--ink); background: var(--manila); border-radius: 1.2rem 0.3rem 0.3rem 1.2rem;
}
.tags button[aria-pressed="true"] { color: white; background: var(--pen); box-shadow: 0 0 0 2px var(--paper); rotate: -3deg; opacity: 1; }
.go { white-space: normal; }
p { padding: 0.7rem 0; font-size: 0.9rem; text-align: center; color: var(--mint); }

@media (width < 20em) { /* cramped phone */
  .rack { grid-template: none / repeat(2, minmax(0, 1fr)); grid-auto-flow: row; }
  .tags { grid-template-columns: minmax(0, 1fr); }
}
