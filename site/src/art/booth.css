svg { display: block; width: 100%; border-radius: 0.9rem; box-shadow: var(--lift); }

@media (prefers-reduced-motion: no-preference) {
  .arrival { animation: arrive 0.6s ease-out; }
  .saucer { animation: hover 6s ease-in-out infinite; }
}

@keyframes arrive { from { transform: translateX(-320px); } }
@keyframes hover { 50% { transform: translate(-6px, 14px); } }
