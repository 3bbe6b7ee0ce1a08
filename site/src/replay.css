.counter { fill: var(--ink); }
.counter text { font: 700 54px var(--font-heading); text-anchor: middle; }
.counter circle { fill: none; stroke: var(--ink); stroke-width: 1.5; }
.counter .said { fill: var(--ink); }

.replay { display: flex; flex: 1; flex-wrap: wrap; min-width: 0; align-items: baseline; gap: 0.35rem 1rem; padding-inline: 0.2rem; }
.replay .narration { flex: auto; }
.about { font-size: 0.85rem; }
.transport { display: flex; flex-basis: 100%; min-width: 0; align-items: center; gap: 0.5rem; }
.transport input { flex: 1; min-width: 0; }
