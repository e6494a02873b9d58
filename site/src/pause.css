.paused {
  display: grid;
  gap: 0.7rem;
  width: 20rem;
  padding: 1.6rem;
}

.paused > * { margin: 0; }

h2 {
  padding-bottom: 0.5rem;
  color: var(--gold);
  font: italic 700 1.6rem var(--font-heading);
  text-align: center;
}
