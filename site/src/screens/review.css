.review {
  display: grid; gap: 1rem; justify-items: center; width: min(44rem, 100%); margin-bottom: 1rem; padding: clamp(1.5rem, 4vw, 2.5rem);
  text-align: center; background: var(--paper); outline: 4px double var(--tomato); outline-offset: -0.8rem; box-shadow: var(--lift);
}
h2 { font-size: clamp(2rem, 5vw, 2.8rem); font-style: italic; line-height: 1.05; color: var(--tomato); }
.remark { font-family: var(--typewriter); }
dl { display: grid; grid-template-columns: repeat(auto-fit, minmax(7rem, 1fr)); gap: 0.6rem; width: 100%; }
dl div { display: flex; flex-direction: column-reverse; padding: 0.5rem; background: color-mix(in srgb, var(--fit, var(--mint)) 40%, transparent); border-radius: 0.5rem; }
dt { color: inherit; }
dd { font: 700 2rem var(--font-heading); }
.overtime { display: grid; gap: 0.5rem; width: 100%; }
.overtime dl { grid-template-columns: repeat(3, minmax(0, 1fr)); }
h3 { font-size: 1.3rem; font-style: italic; color: var(--tomato); }

@media (width < 20em) { /* cramped phone */
  .review { padding-inline: 1.1rem; }
  .overtime dl { grid-template-columns: minmax(0, 1fr); }
}
