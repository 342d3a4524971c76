.handbook { display: grid; gap: 0.8rem; padding: 1.1rem 1.25rem; }
h2 { font-size: 1.3rem; font-weight: 700; }
ol { display: grid; gap: 0.4rem; padding-left: 1.2rem; font: 1rem / 1.35 var(--font-heading); }
li { margin: 0; }
.visas { display: grid; grid-template-columns: 1fr 1fr; gap: 0.35rem 0; padding: 0; }
.visas li { display: flex; gap: 0.6rem; align-items: center; padding: 0.3rem 0.7rem; line-height: 1.2; color: var(--need); background: color-mix(in srgb, var(--need) 10%, transparent); }
small { display: block; color: var(--ink); }

@media (width < 20em) { /* cramped phone */
  .handbook { padding-inline: 0.5rem; }
  .visas { grid-template-columns: 1fr; }
}
