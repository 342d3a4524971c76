.pencil { display: flex; flex-wrap: wrap; gap: 0.1rem; align-items: center; }
.prompt { display: flex; gap: 0.3rem; align-items: center; margin-right: 0.3rem; font: italic 0.9rem var(--font-heading); color: var(--pen); }
label {
  position: relative; display: flex; gap: 0.25rem; align-items: center; justify-content: center;
  min-width: 1.7rem; height: 1.7rem; min-height: 0; padding: 0 0.3rem; font-size: 0.8rem; font-weight: 700;
  color: var(--need, var(--faded)); border-radius: 1rem;
}
label :global(svg) { width: 1.05rem; height: 1.05rem; }
label:hover, label.unsure:has(:checked) { background: var(--manila); }
label:not(.unsure):has(:checked) { padding: 0 0.55rem; color: white; background: var(--need); }
label:has(:focus-visible) { outline: 3px solid #3d8fe0; }
input { position: absolute; inset: 0; width: 100%; height: 100%; margin: 0; opacity: 0; cursor: pointer; }

@media (max-width: 30em) { /* unlabeled pencil marks */
  .prompt { display: none; }
}
