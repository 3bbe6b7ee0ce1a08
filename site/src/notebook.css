.clues { margin: 0; padding: 0; list-style: none; }
.clues:empty { display: none; }

.clues li {
  display: grid;
  grid-template-columns: minmax(0, 1fr) auto;
  align-items: center;
  gap: 0 0.5rem;
  margin: 0;
  padding: 0.2rem 0 0.35rem;
  border-bottom: 1px dashed var(--border);
  animation: written 500ms ease-out;
}

@keyframes written { from { opacity: 0; translate: -1rem 0; } }

.seen { font-size: 0.85rem; font-weight: 600; text-align: end; }

.check { display: flex; grid-area: 2 / 1 / 3 / 3; padding-inline-end: 6.5rem; align-items: center; gap: 0.3rem; font-size: 0.85rem; }

.check + :global(button) { grid-area: 2 / 2; justify-self: end; }

.beads { width: min(100%, 14.6rem); height: auto; }
.beads circle { fill: var(--muted); stroke: var(--border); }
.beads text { fill: var(--foreground); font-size: 13px; font-weight: 600; text-anchor: middle; }
.beads path { fill: #d8352a; stroke: var(--sheet); }
.caught circle { fill: var(--caught); stroke: light-dark(var(--caught), #cdb8f0); }
.caught text { fill: #fff; }
.left circle { fill: var(--safe); stroke: #c79412; }
.left text { fill: var(--ink); }

.fitting { display: flex; align-items: center; gap: 0.6rem; font-size: 0.9rem; }
.fitting meter { flex: none; width: 5rem; }
