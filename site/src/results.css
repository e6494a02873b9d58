.panel { width: 27rem; }

/* The panel only holds the focus while its buttons wait. */
.panel:focus-visible { outline: none; }

.crowned, .best {
  color: var(--faint);
  font-size: 0.85rem;
}

.best.new { color: #5df0ac; font-weight: 600; }

.score { color: var(--cream); }

.score b {
  font: 700 3.2rem/1 var(--font-heading);
  font-variant-numeric: lining-nums;
}

dl {
  display: flex;
  flex-wrap: wrap;
  justify-content: space-evenly;
  gap: 0.4rem 1rem;
  padding-block: 0.7rem;
  border-block: 1px solid var(--edge);
}

dt { color: var(--faint); font-size: 0.8rem; }
dd { margin: 0; font: 700 1.3rem var(--font-heading); }

@media (max-height: 460px) {
  dialog.panel {
    grid-template-columns: 3fr 2fr;
    gap: 0.5rem;
    width: 30rem;
    padding: 0.9rem 1.2rem;
  }

  p, h2, dl { grid-column: 1 / -1; }
  .score b { font-size: 2.2rem; }
  dl { padding-block: 0.3rem; }
}
