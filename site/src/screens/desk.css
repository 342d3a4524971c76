.desk {
  display: grid; gap: 0.7rem 1.4rem; max-width: 92rem; margin: auto; padding: 0.25rem 1.25rem 1rem;
  grid-template: "window talk books" auto "papers talk books" auto "blotter talk books" 1fr / minmax(0, 22rem) minmax(0, 1fr) minmax(0, 1.2fr);
}
.window { grid-area: window; }
.papers { grid-area: papers; }
.blotter { grid-area: blotter; }
.talk { grid-area: talk; }
.books { grid-area: books; }
.return { display: none; }

@media (max-width: 68.75em) { /* two-column desk */
  .desk { grid-template: "window books" auto "talk books" auto "papers books" auto "blotter books" 1fr / minmax(0, 22rem) minmax(0, 1fr); }
}

@media (max-width: 46.25em) { /* one-column desk */
  .desk { grid-template: "window" "papers" "talk" "books" "blotter" / minmax(0, 1fr); gap: 1rem; max-width: 32rem; padding-inline: 0.75rem; }
  .return { display: block; margin: auto; padding: 0.6rem; color: var(--mint); }
}

@media (width < 20em) { /* cramped phone */
  .desk { padding-inline: 0.4rem; }
}
