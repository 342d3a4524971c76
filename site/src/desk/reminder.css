.reminder {
  position: relative; max-width: 19rem; margin: 1.75rem auto 0.75rem; padding: 1.1rem 1.1rem 0.9rem;
  font: italic 1.05rem / 1.3 var(--font-heading); color: var(--pen); background: #fbe58f; box-shadow: var(--lift); rotate: -2deg;
}

/* A strip of tape holds it to the desk. */
.reminder::before { content: ""; position: absolute; top: -0.6rem; left: 38%; width: 24%; height: 1.2rem; background: #ffffff80; rotate: 3deg; }
