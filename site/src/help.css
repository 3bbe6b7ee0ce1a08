.help { width: min(36rem, 100vw - 1.5rem); max-width: none; }
h2 { margin: 0; font: 700 1.5rem var(--font-heading); outline: none; }
h3 { margin: 0.9rem 0 0.2rem; font: 700 1.15rem var(--font-heading); }
p, ol, ul { margin: 0.5rem 0; }
.primary { margin-top: 0.5rem; }
