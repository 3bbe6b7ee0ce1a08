.join { display: flex; flex-wrap: wrap; align-items: center; gap: 0.3rem 0.75rem; margin-top: 0.2rem; }
.place { display: flex; align-items: center; gap: 0.6rem; font: 1.3rem var(--font-heading); white-space: nowrap; }
.place select { width: auto; font-family: var(--font-sans); }
.place + button { max-width: 100%; height: auto; min-height: 2.5rem; white-space: normal; }
.ring-center.big { width: 58%; }
.headline { font: 700 clamp(1rem, 4.2cqw, 2rem) var(--font-heading); }
