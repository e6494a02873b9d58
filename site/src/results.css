dialog.panel { grid-template-columns: 1fr 1fr; width: 27rem; }

p, h2, dl, .totals, .bests, .gilt { grid-column: 1 / -1; }

/* The panel only holds the focus while its buttons wait. */
.panel:focus-visible { outline: none; }

.crowned, .record, .best {
  color: var(--faint);
  font-size: 0.85rem;
}

.bests p { margin: 0; text-wrap: balance; }
.bests .new { color: #5df0ac; font-weight: 600; }

.night { color: var(--cream); }

.totals { display: flex; flex-wrap: wrap; justify-content: space-evenly; gap: 0.4rem 1rem; }
.totals p { margin: 0; color: var(--cream); }

.totals b {
  display: block;
  white-space: nowrap;
  font: 700 min(2.6rem, 8.5vw)/1 var(--font-heading);
  font-variant-numeric: lining-nums;
}

dl {
  display: flex;
  flex-wrap: wrap;
  justify-content: space-evenly;
  gap: 0.4rem 1rem;
  padding-block: 0.7rem;
  border-block: 1px solid var(--edge);
}

dt { color: var(--faint); font-size: 0.8rem; }
dd { margin: 0; font: 700 1.3rem var(--font-heading); }

@media (max-width: 20em) {
  button { grid-column: 1 / -1; }
}

@media (max-height: 28.75em) {
  dialog.panel {
    grid-template-columns: auto auto auto;
    gap: 0.4rem;
    width: 34rem;
    padding: 0.9rem 1.2rem;
  }

  .gilt { grid-column: auto; }
  .totals b { display: inline; font-size: 1.8rem; }
  dl { padding-block: 0.3rem; }
}
