/* It shares a line with the shortcuts in the narrowest of two columns, even beside a scrollbar.
   A second line would push the forecast out of the window. */
.bench { display: grid; flex: 1 1 15rem; justify-content: center; grid-template-columns: repeat(9, minmax(0, 3.4rem)); }

.bench button {
  display: grid;
  justify-items: center;
  gap: 0;
  padding: 2px 0;
  border-radius: 10px;
  font-size: 0.78rem;
  text-align: center;
}

.bench button:hover { background: var(--muted); }
.bench svg { width: min(100%, 2.2rem); height: auto; transition: opacity 200ms, filter 200ms; }
.bench [aria-pressed="true"] { color: var(--muted-foreground); }
.bench [aria-pressed="true"] svg { opacity: 0.25; filter: grayscale(1); }

.shortcuts { display: flex; flex: 0 1 9.5rem; flex-wrap: wrap; align-items: center; justify-content: center; gap: 0.15rem; }
.shortcuts small { font-size: 0.78rem; line-height: 1; }

@media (max-width: 36rem) {
  .shortcuts { flex-basis: 100%; }
  .shortcuts small { flex-basis: 100%; order: 1; text-align: center; }
}
