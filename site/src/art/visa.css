.visa {
  display: grid; place-content: center; justify-items: center; gap: 0.15em; width: 6.2em; height: 6.2em; padding-bottom: 0.4em;
  font-family: var(--font-sans); line-height: 1; text-transform: uppercase; color: var(--need);
  border: 0.4em double; border-radius: 50%; rotate: -12deg;
}
.visa :global(svg) { width: 1.7em; height: 1.7em; }
small { font-size: 0.65em; font-weight: 700; letter-spacing: 0.2em; color: inherit; }
strong { font-size: 0.74em; font-weight: 900; }
