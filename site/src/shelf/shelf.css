.shelf { position: sticky; top: 0.5rem; display: flex; flex-direction: column; height: calc(100dvh - 4.7rem); min-height: 26rem; outline: none; }
.shelf :global([role="tablist"]) { flex: none; gap: 0.25rem; margin: 0; border: 0; box-shadow: none; }
.shelf :global([role="tab"]) {
  flex: initial; height: auto; margin: 0; padding: 0.45rem 0.8rem; white-space: normal;
  font: 700 0.9rem var(--font-sans); color: var(--paper);
  background: var(--teal); border: 0; border-radius: 0.6rem 0.6rem 0 0; box-shadow: none; outline-offset: -3px;
}
.shelf :global([role="tab"][aria-selected="true"]) { color: var(--tomato); background: var(--paper); }
.book {
  display: flex; flex: 1; flex-direction: column; gap: 0; min-height: 0; margin: 0; padding: 0; overflow-y: auto;
  background: var(--paper); border-radius: 0 0.6rem 0.6rem; box-shadow: var(--lift);
}

@media (max-width: 46.25em) { /* one-column desk */
  .shelf { position: static; height: auto; max-height: 85dvh; scroll-margin-bottom: 3rem; }
}

@media (width < 20em) { /* cramped phone */
  .shelf :global([role="tablist"]) { flex-wrap: wrap; gap: 2px; }
  .shelf :global([role="tab"]) { flex: 1 0 min-content; justify-content: center; padding-inline: 2px; text-align: center; }
  .book { border-top-right-radius: 0; }
}
