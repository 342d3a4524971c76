figure { display: flex; flex: 1; flex-direction: column; color: white; background: #2c3a70; }
figcaption { margin: 0; padding: 0.6rem 1rem; font-size: 0.85rem; color: var(--ink); background: var(--paper); }
figure > svg { flex: none; width: 100%; margin-top: auto; background: #141a38; }
text { font-size: 11px; text-anchor: middle; fill: white; }
.lane { font-size: 12px; font-weight: 700; }
.world { text-anchor: end; fill: #aab4dc; }
.home { font-weight: 700; fill: var(--mustard); }
.horizon { stroke: var(--mustard); stroke-width: 2; }
.farther { stroke-dasharray: 8 5; }

.thread { cursor: pointer; }
.thread line { stroke: #7f8cc4; stroke-width: 3; }
.thread:is(:hover, :focus-visible) :is(line, circle) { stroke: var(--mustard); }
.bead circle { fill: var(--need, var(--paper)); stroke: var(--paper); stroke-width: 1; }
.bead text { font-size: 10px; font-weight: 700; fill: var(--ink); }
.bead :global(svg) { width: 13px; height: 13px; }
.in-transit { color: #8f9acb; }
.in-transit circle { fill: #141a38; stroke: currentColor; stroke-dasharray: 2 2; }
.in-transit text { fill: currentColor; }
