.rhymes { container-type: inline-size; display: grid; gap: 2px; padding: 0.5rem; border-radius: 10px; background: #2f3d38; color: #fbf6e6; }
[role="row"] { display: grid; grid-template-columns: repeat(10, minmax(0, 1fr)); gap: 2px; }
.customs { color: #ffe08a; font-size: 0.85rem; }
.customs:not(:first-child) { margin-top: 0.45rem; }

.rhyme {
  display: block;
  width: 100%;
  height: 1.75rem;
  padding: 0;
  border-radius: 5px;
  background: #dfe5d6;
  color: #1f2a26;
  font-size: 0.95rem;
  font-weight: 600;
  text-align: center;
  white-space: nowrap;
  opacity: 1;
  touch-action: manipulation;

  /* The slate's bar stays at the top of the window, and mustn't hide the square with the focus. */
  scroll-margin-top: 7rem;
}

.two-verses { font-size: min(0.78rem, 3.3cqw); font-weight: 400; }
.rhyme:focus-visible { outline: 2px solid #fff; outline-offset: 1px; position: relative; }

/* A stroke goes through the square. Forced colors remove that, so there its number is struck out. */
.crossed-out {
  background:
    linear-gradient(to top left, transparent calc(50% - 0.6px), #e58f7e 0 calc(50% + 0.6px), transparent 0)
    center / 60% 70% no-repeat #27332f;
  color: #c3cdc7;
}

@media (forced-colors: active) {
  .crossed-out { text-decoration: line-through; }
  .guessed, .secret { border: 2px solid; }
}

.guessed { box-shadow: inset 0 0 0 2px #1f2a26, 0 0 0 2px var(--safe); }
.secret { border-radius: 99px; background-color: var(--safe); box-shadow: 0 0 0 2px #fff; color: var(--ink); }
