.slate { grid-template-columns: minmax(0, 1fr); }

/* Lantern Night's slate is taller than the window, so this stays in reach. */
.bar {
  position: sticky;
  top: 0;
  z-index: 1;
  display: flex;
  flex-wrap: wrap;
  align-items: center;
  gap: 0.3rem 0.5rem;
  padding-block: 0.3rem;
  background: var(--sheet);
}

/* This has a line to itself, so a first guess doesn't move the rhymes from under the pointer. */
.tally { display: flex; flex: 1 0 100%; flex-wrap: wrap; justify-content: space-between; column-gap: 0.5rem; max-width: 100%; }
.key { font-size: 0.82rem; }
