.yard { display: grid; justify-items: center; gap: 1px; line-height: 1.15; }
.yard-stars { display: flex; opacity: 0.9; }
.yard-stars > span { display: flex; }
.yard-stars :global(svg) { width: 0.75rem; height: 0.75rem; stroke-width: 1.5; }
.earned :global(svg) { fill: var(--safe); stroke: #b9860b; }
.prizes { display: flex; align-items: center; gap: 3px; height: 0.75rem; }
.yard-ribbon { display: flex; color: var(--primary-text); }
.yard-ribbon :global(svg) { width: 0.95rem; height: 0.95rem; fill: var(--safe); }
