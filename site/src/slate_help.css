.slate-help { display: grid; gap: 0.35rem; padding-block: 0.55rem 0.3rem; border-block: 1px dashed var(--border); }
.row { --gap: 0.5rem; }

/* There's always room for a check's numbers, so the rhymes stay under the pointer when they go. */
.words { min-height: 3.75rem; font-size: 0.85rem; line-height: 1.25rem; }
