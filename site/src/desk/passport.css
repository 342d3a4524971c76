.passport {
  display: grid; grid-template-columns: 1fr auto; gap: 0.5rem; align-items: center; padding: 0.6rem 0.8rem;
  background: repeating-radial-gradient(circle at 85% 50%, #e4efe0 0 7px, #d9e8d8 7px 8px);
  border: 4px solid #7b2a35; border-radius: 0.6rem; box-shadow: var(--lift);
}
dl { display: grid; grid-template-columns: 1fr; gap: 0.3rem; }
dl > div { display: block; }
dt { font-size: 0.62rem; color: var(--teal); }
dd { font: 700 0.92rem / 1.2 var(--typewriter); }
dd span { white-space: nowrap; }
.smudged { background: radial-gradient(ellipse 42% 50% at 40% 50%, #27479a38, transparent); }
.latest { font-weight: 400; }
.luggage { width: 6.2rem; margin-top: 0.3rem; font: 700 0.75rem / 1.2 var(--typewriter); text-align: center; color: var(--pen); }
.unstamped { display: grid; place-content: center; width: 6.2rem; height: 6.2rem; color: var(--teal); border: 2px dashed; border-radius: 50%; }

@media (prefers-reduced-motion: no-preference) {
  .passport :global(.visa) { animation: thump 0.2s ease-in; }
}

@keyframes thump { from { opacity: 0; scale: 2.6; } }

@media (width < 20em) { /* cramped phone */
  .passport { grid-template-columns: 1fr; justify-items: center; }
  dl { width: 100%; }
}
