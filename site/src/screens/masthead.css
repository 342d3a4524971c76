header { display: flex; flex-wrap: wrap; gap: 0.2rem 1.25rem; align-items: center; max-width: 92rem; min-height: 3.4rem; margin: auto; padding: 0.5rem 1.25rem; outline: none; }
h1 { font: italic 900 1.5rem var(--font-heading); color: var(--mustard); text-shadow: 2px 2px 0 #7b2a20; }
.clock { margin-right: auto; color: var(--mint); }
