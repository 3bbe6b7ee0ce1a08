.yard { display: grid; justify-items: center; gap: 1px; line-height: 1.15; }
.yard-stars { display: flex; opacity: 0.9; }
.yard-stars > span { display: flex; }
.yard-stars :global(svg) { width: 0.75rem; height: 0.75rem; stroke-width: 1.5; }
.earned :global(svg) { fill: var(--safe); stroke: #b9860b; }
