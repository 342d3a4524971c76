details { margin: 0; padding: 0 0.3rem; font-size: 0.85rem; border: 0; }
summary { padding: 0.1rem 0; color: var(--teal); }
ol { margin-top: 0.3rem; padding-left: 1.1rem; }
