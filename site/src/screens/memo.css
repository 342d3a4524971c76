.memo {
  display: grid; gap: 1rem; justify-items: start;
  width: min(41rem, 100% - 2rem); margin: clamp(1rem, 6vh, 4rem) auto; padding: clamp(1.25rem, 4vw, 3rem);
  font: 1.02rem / 1.5 var(--typewriter);
  background: var(--paper); border-top: 10px solid var(--tomato); box-shadow: var(--lift); rotate: -0.6deg;
}
.eyebrow { color: var(--tomato); }
h2 { font-size: 1.9rem; }
.signature { font: italic 1.3rem var(--font-heading); color: var(--pen); }

@media (width < 20em) { /* cramped phone */
  .memo { width: calc(100% - 1rem); padding-inline: 0.6rem; rotate: none; }
}
