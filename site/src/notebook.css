.clues { margin: 0; padding: 0; list-style: none; }
.clues:empty { display: none; }

.clues li {
  display: grid;
  grid-template-columns: minmax(0, 1fr) auto auto;
  align-items: center;
  gap: 0.1rem 0.4rem;
  margin: 0;
  padding: 0.2rem 0 0.35rem;
  border-bottom: 1px dashed var(--border);
  animation: written 500ms ease-out;
}

@keyframes written { from { opacity: 0; translate: -1rem 0; } }

.seen { display: grid; font-size: 0.8rem; font-weight: 600; line-height: 1.25; text-align: end; }

.check, .unchecked {
  display: flex;
  grid-column: 1 / -1;
  align-items: center;
  gap: 0.3rem;
  font-size: 0.82rem;
  line-height: 1.25rem;
}

.beads { width: min(100%, 14.6rem); height: auto; }
.beads circle { fill: var(--muted); stroke: var(--border); }
.beads text { fill: var(--foreground); font-size: 13px; font-weight: 600; text-anchor: middle; }
.beads path { fill: #d8352a; stroke: var(--sheet); }
.caught circle { fill: var(--caught); stroke: light-dark(var(--caught), #cdb8f0); }
.caught text { fill: #fff; }
.left circle { fill: var(--safe); stroke: #c79412; }
.left text { fill: var(--ink); }

.fitting { display: flex; align-items: center; gap: 0.6rem; font-size: 0.9rem; }
.fitting meter { flex: none; width: 5rem; }
