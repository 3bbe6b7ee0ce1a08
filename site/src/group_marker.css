.group { display: grid; gap: 0.45rem; }
.choices { display: grid; grid-template-columns: 1fr 1fr; gap: 0.3rem 0.5rem; }
label { gap: 0.1rem; color: var(--muted-foreground); font-size: 0.85rem; font-weight: 400; }
.actions { display: flex; flex-wrap: wrap; align-items: center; gap: 0.3rem 0.5rem; }
