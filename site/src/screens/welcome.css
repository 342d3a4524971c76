.welcome {
  display: grid; grid-template-columns: 1fr 1.1fr; gap: 4rem; align-items: center;
  max-width: 74rem; min-height: 100dvh; margin: auto; padding: 2rem; color: var(--paper);
}
.pitch { display: grid; gap: 1.1rem; font-size: 1.15rem; }
.eyebrow { color: var(--mint); }
h1 {
  font: italic 900 clamp(3.2rem, 7vw, 5.6rem) / 0.95 var(--font-heading);
  color: var(--mustard); text-shadow: 4px 4px 0 var(--tomato);
}
h1 small { display: block; margin: 0.2em 0; font-size: 0.36em; color: var(--paper); text-shadow: none; }
q { font-family: var(--font-heading); font-style: italic; color: var(--mustard); }
.lost-week { padding: 0.7rem 1rem; font-size: 1rem; color: var(--ink); background: var(--paper); border-left: 6px solid var(--tomato); }
form { display: flex; flex-flow: row wrap; gap: 1rem 1.5rem; align-items: center; margin-top: 0.5rem; }
label { display: flex; gap: 0.6rem; align-items: center; color: inherit; }
input { width: 5.5rem; font-family: var(--typewriter); font-weight: 700; color: var(--ink); background: var(--paper); }
.pitch > small { min-height: 2lh; font-size: 0.85rem; color: var(--mint); }

@media (max-width: 50em) { /* stacked title screen */
  .welcome { grid-template-columns: 1fr; gap: 1rem; padding: 1.25rem; }
  .pitch { order: 1; font-size: 1rem; }
  .welcome > :global(svg) { width: 15rem; margin: auto; }
}

@media (width < 20em) { /* cramped phone */
  .welcome { grid-template-columns: minmax(0, 1fr); padding-inline: 0.6rem; }
  .welcome > :global(svg) { max-width: 100%; }
  h1 { font-size: min(3.2rem, 20vw); }
}
