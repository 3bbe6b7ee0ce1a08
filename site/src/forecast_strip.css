.forecast { padding: 0.4rem 0.9rem 0.5rem; border-top: 1px dashed var(--border); }
ul { columns: 14rem; column-gap: 1rem; margin: 0.15rem 0 0; padding: 0; font-size: 0.82rem; line-height: 1.35; list-style: none; }
li { margin: 0; padding-left: 0.8rem; text-indent: -0.8rem; break-inside: avoid; }
li strong { font-weight: 600; }
