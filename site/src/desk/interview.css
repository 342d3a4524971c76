.interview { display: grid; gap: 0.6rem; align-content: start; outline: none; }
ol, ul { display: grid; gap: 0.55rem; padding: 0; list-style: none; }
li { margin: 0; }
h2 { margin-top: 0.5rem; color: var(--mint); }

.question {
  width: fit-content; margin: 0 0 0.4rem auto; padding: 0.3rem 0.8rem; font-size: 0.88rem;
  color: var(--paper); background: var(--teal); border-radius: 1rem 1rem 0.2rem 1rem;
}
.answer {
  display: grid; grid-template-columns: auto 1fr; gap: 0.5rem; align-items: center; margin-right: 1rem; padding: 0.7rem 1rem;
  background: #fffdf4; border-radius: 0.2rem 1.2rem 1.2rem; box-shadow: var(--lift); transform-origin: top left;
}
blockquote, .static { grid-column: 1 / -1; }
blockquote { padding: 0; font: italic 700 1.3rem / 1.2 var(--font-heading); color: var(--ink); border: 0; }
.answer .link { display: inline-flex; gap: 0.3rem; align-items: center; justify-self: start; font-size: 0.88rem; font-weight: 700; }
.static { font-style: italic; }
.static::before {
  content: ""; display: block; height: 1.5rem; margin-bottom: 0.4rem; border-radius: 0.3rem;
  background: repeating-conic-gradient(#333 0 0.0003%, #ddd 0 0.0007%) 30% 80% / 2500px 2500px;
}

.cue { display: flex; background: var(--manila); border-left: 8px solid var(--show); border-radius: 0.35rem; box-shadow: var(--lift); }
.ask { display: grid; flex: 1; gap: 0.1rem; padding: 0.5rem 0.75rem; font-size: 0.95rem; text-align: left; justify-content: start; }
.cue button:hover:enabled { background: var(--paper); }
.browse { display: grid; flex: none; gap: 0.1rem; place-content: center; justify-items: center; padding: 0 0.7rem; font-size: 0.7rem; color: var(--show); border-left: 1px dashed var(--faded); border-radius: 0; }
.ask span { color: var(--show); }

@media (prefers-reduced-motion: no-preference) {
  .answer { animation: speak 0.3s 0.15s backwards; }
}

@keyframes speak { from { opacity: 0; scale: 0.85; } }

@media (width < 20em) { /* cramped phone */
  .answer { grid-template-columns: minmax(0, 1fr); margin-right: 0; padding-inline: 0.7rem; }
  .cue { flex-direction: column; }
  .browse { display: flex; gap: 0.3rem; padding-block: 0.4rem; border-top: 1px dashed var(--faded); border-left: 0; }
}
