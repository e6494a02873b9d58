/* This only arranges the Hud's parts. The street shows through it, and gets its presses. */
.see-through { pointer-events: none; }

.hud {
  position: absolute;
  inset: 0.75rem 0.75rem auto;
  display: flex;
  flex-wrap: wrap;
  align-items: start;
  gap: 0.5rem;
}

/* The buttons go below the figures if there's no room beside them. */
.buttons { display: flex; gap: inherit; margin-left: auto; }

dl {
  display: flex;
  gap: 1.4rem;
  margin: 0;
  padding: 0.4rem 1rem 0.35rem;
  border: 1px solid var(--edge);
  border-radius: 0.9rem;
  background: var(--glass);
}

dt {
  color: var(--faint);
  font-size: 0.68rem;
  font-weight: 600;
  letter-spacing: 0.1em;
  text-transform: uppercase;
}

dd {
  margin: 0;
  font: 700 1.6rem/1.1 var(--font-heading);
  font-variant-numeric: lining-nums tabular-nums;
}

.score dd {
  min-width: 4.4ch;
  color: var(--gold);
}

button { pointer-events: auto; }

progress {
  position: fixed;
  inset: 0 0 auto;
  width: 100%;
  height: 4px;
  border-radius: 0;
}

/* Room is kept for the advice, so that the button stays put. Any that needs more lifts it. */
footer {
  --advice-lines: 1;
  position: absolute;
  inset: auto 0.75rem 0.6rem;
  display: grid;
  grid-template-rows: auto minmax(calc(var(--advice-lines) * 1lh + 0.6rem), auto);
  align-items: end;
  gap: 0.4rem;
  font-size: 1rem;
}

.purple {
  justify-self: end;
  display: grid;
  place-content: center;
  justify-items: center;
  gap: 0;
  width: 4rem;
  height: 4rem;
  padding: 0;
  font-size: 0.8rem;
  touch-action: none;
}

.purple svg { width: 2rem; height: 2rem; fill: #b366ff; }

.advice {
  width: fit-content;
  margin: 0 auto;
  padding: 0.3rem 1rem;
  border-radius: 1rem;
  background: var(--glass);
  text-align: center;
}

@media (max-width: 47.5em) {
  footer { --advice-lines: 2; }
}

@media (max-width: 27.5em) {
  .hud { inset-inline: 0.5rem; gap: 0.35rem; }
  dl { gap: max(0.5rem, 10vw - 1.55rem); padding-inline: 0.6rem; }
  dt { font-size: 0.62rem; letter-spacing: 0.03em; }
  dd { font-size: 1.25rem; }
  footer { --advice-lines: 3; }
}

@media (max-width: 19em) {
  footer { --advice-lines: 4; inset-inline: 0.5rem; font-size: 0.9rem; }
  .advice { padding-inline: 0.6rem; }
}
