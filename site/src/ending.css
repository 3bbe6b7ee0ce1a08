.verdict { gap: 0.8rem; animation: arrive 500ms ease-out; }
.verdict h2 { font-size: 1.6rem; }
@keyframes arrive { from { opacity: 0; translate: 0 0.75rem; } }

blockquote { margin: 0; padding: 0.9rem 1rem; border: 0; border-radius: 10px; }
blockquote p { font: italic 1.25rem/1.35 var(--font-heading); }
blockquote footer { margin-top: 0.5rem; color: #d5dccb; font-size: 0.9rem; }

.stars { display: grid; gap: 0.55rem; margin: 0; padding: 0; list-style: none; }
.stars li { display: grid; grid-template-columns: 2.4rem 1fr; margin: 0; line-height: 1.3; }
.star { grid-row: span 2; color: var(--muted-foreground); }
.star :global(svg) { width: 1.8rem; height: 1.8rem; stroke-width: 1.4; }
.earned .star :global(svg) { fill: var(--safe); stroke: #b9860b; }
.report { color: var(--muted-foreground); }

.ribbon { display: grid; grid-template-columns: 2.4rem 1fr; align-items: center; color: var(--primary-text); font-weight: 600; }
.ribbon :global(svg) { width: 1.8rem; height: 1.8rem; fill: var(--safe); stroke-width: 1.4; }
