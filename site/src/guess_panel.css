.caption { margin-bottom: 0.2rem; color: var(--muted-foreground); font-size: 0.85rem; }

.lengths { display: grid; grid-template-columns: repeat(10, minmax(0, 1fr)); gap: 3px; }
.lengths button { min-width: 0; padding-inline: 0; font-size: 1rem; font-weight: 600; }
.lengths [aria-pressed="true"] { background: var(--primary); color: var(--primary-foreground); }

.custom { display: flex; align-items: center; gap: 0.6rem; font-weight: 400; cursor: pointer; }
