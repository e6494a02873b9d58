header {
  position: absolute;
  inset: 0.75rem 0.75rem auto;
  display: flex;
  flex-wrap: wrap;
  justify-content: end;
  align-items: center;
  gap: 0.5rem;
  pointer-events: none;
}

header > :global(*) { pointer-events: auto; }

.total {
  margin: 0 auto 0 0;
  padding: 0 1rem;
  white-space: nowrap;
}

.total b {
  color: var(--gold);
  font: 700 1.5rem var(--font-heading);
}

.guide {
  position: absolute;
  inset: auto 0.6rem 0.6rem;
  display: grid;
  grid-template-columns: auto 1fr auto;
  align-items: center;
  gap: 0.4rem 0.6rem;
  max-width: 36rem;
  margin-inline: auto;
  padding: 0.55rem 0.8rem 0.7rem;
  text-align: center;
}

h2 {
  margin: 0;
  color: var(--gold);
  font: italic 700 1.3rem/1.2 var(--font-heading);
}

.guide p { margin: 0; font-size: 0.85rem; text-wrap: balance; }

.wish b { color: var(--faint); font-weight: 400; }
.wish b.granted { color: var(--gold); font-weight: 700; }

nav {
  grid-column: 1 / -1;
  display: grid;
  grid-auto-columns: 1fr;
  gap: 3px;
}

nav button {
  grid-row: 2;
  min-width: 0;
  min-height: 0;
  height: 0.95rem;
  padding: 0;
  border: 0;
  border-radius: 2px 2px 0.5rem 0.5rem;
  background: #a35cf0;
}

nav button.upper { grid-row: 1; }
nav button:disabled { background: #33254f; opacity: 1; }
nav button:hover:enabled { background: #c596ff; }
nav button:enabled[aria-current="true"] { background: var(--gold); }

/* A bare balcony is dotted, a decorated one has a thick outline, and the current one is filled. */
@media (forced-colors: active) {
  nav button:disabled { border: 1px dotted CanvasText; }
  nav button:enabled { border: 3px solid CanvasText; }
  nav button:enabled[aria-current="true"] { background: CanvasText; outline-color: CanvasText; }
}

@media (max-height: 560px) {
  nav { display: none; }
}

@media (max-height: 35em) {
  .guide { max-width: 28rem; padding-block: 0.25rem; }
}

/* There's no room for the caption between the buttons, so it goes above them. */
@media (max-width: 19em) {
  .guide { grid-template-columns: 1fr auto; padding-block: 0.5rem; }
  [role="status"] { grid-area: 1 / 1 / 2 / -1; }
  h2 { font-size: 1.1rem; }
}
