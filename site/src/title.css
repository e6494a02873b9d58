.title {
  position: absolute;
  top: 50%;
  left: max(1.5rem, 3vw);
  translate: 0 -50%;
  display: grid;
  gap: 0.8rem;
  width: 25rem;
  max-height: calc(100% - 1rem);
  padding: 1.6rem 2rem 1.2rem;
  overflow: auto;
}

h1 {
  margin: 0;
  color: var(--gold);
  font: italic 700 3.7rem/0.92 var(--font-heading);
  text-shadow: 0 3px 0 #6b2fb8;
}

h1 small {
  color: var(--cream);
  font-size: 0.48em;
  font-weight: 400;
  text-shadow: none;
  white-space: nowrap;
}

p, ol, dl, dd { margin: 0; }

.lead { font: 1.12rem/1.35 var(--font-heading); }

ol {
  display: grid;
  gap: 0.3rem;
  padding-inline-start: 1.3rem;
  font-size: 0.95rem;
}

li { margin: 0; }
b, li::marker { color: var(--gold); }

dl {
  display: flex;
  flex-wrap: wrap;
  justify-content: space-between;
  gap: 0.3rem 0.6rem;
  padding-block: 0.7rem;
  border-block: 1px solid var(--edge);
}

dt { color: var(--faint); font-size: 0.8rem; }
dd { font: 700 1.2rem var(--font-heading); white-space: nowrap; }

fieldset { display: block; min-width: 0; margin: 0; padding: 0; border: 0; }
legend { margin: 0 0 0.5rem; padding: 0; font-size: 0.95rem; font-weight: 400; line-height: 1.35; }

.nights { display: flex; flex-wrap: wrap; gap: 0.25rem; }

.nights label {
  position: relative;
  flex: 1 1 30%;
  min-width: fit-content;
  display: block;
  min-height: 2.75rem;
  margin: 0;
  padding: 0.3rem 0.1rem;
  border: 1px solid var(--edge);
  border-radius: 0.6rem;
  background: #2b1752;
  font-size: 0.85rem;
  font-weight: 700;
  line-height: 1.25;
  text-align: center;
  white-space: nowrap;
}

.nights small { display: block; margin: 0; color: var(--faint); font-size: 0.75rem; font-weight: 400; }
.nights small span { display: block; }
.nights label:has(:checked) small { color: var(--cream); }

/* The radio button has no look of its own, and covers its whole tile. */
.nights input {
  appearance: none;
  position: absolute;
  inset: 0;
  width: 100%;
  height: 100%;
  margin: 0;
  border: 0;
  border-radius: inherit;
  background: none;
  box-shadow: none;
  cursor: pointer;
}

.nights input::before, .nights input::after { content: none; }
.nights input:focus-visible { outline: 2px solid var(--cream); outline-offset: 2px; }
.nights label:hover { background: #41237a; }

.nights label:has(:checked) {
  border-color: var(--gold);
  background: #5a2aa6;
  box-shadow: inset 0 0 0 1px var(--gold);
  color: var(--gold);
}

/* The others keep as much room as the tick takes, so that choosing a night moves no tile. */
.nights label:not(:has(:checked)) .name { padding-inline: 0.5em; }
.tick { width: 1em; height: 1em; margin: 0; stroke-width: 4; vertical-align: -0.15em; }

@media (forced-colors: active) {
  .nights label:has(:checked) { outline: 3px solid; outline-offset: -3px; }
}

.keys, .best { color: var(--faint); font-size: 0.82rem; text-align: center; }
.keys span { display: inline-block; }

@media (pointer: coarse) {
  .keys { display: none; }
}

/* The rest is for small windows. One may match several of these, and then the later one wins. */

/* A phone, or a laptop's short window, gets a tighter panel. */
@media (max-width: 43.75em), (max-height: 46.25em) {
  .title { gap: 0.6rem; padding: 1rem 1.2rem; }
  h1 { font-size: 2.1rem; }
  dl { padding-block: 0.4rem; }
}

/* A phone, either way up, loses the lead. This is in pixels, so that large text alone never does. */
@media (max-width: 700px), (max-height: 560px) {
  .lead { display: none; }
}

/* A phone on its side has room for two columns, but not for one long one. */
@media (min-width: 35em) and (max-height: 31.25em) {
  .title {
    grid-template-columns: 1fr 1fr;
    align-items: center;
    gap: 0.4rem 1rem;
    width: min(42rem, 100% - 3rem);
    max-width: 42rem;
    padding: 0.7rem 1rem;
  }

  h1 { font-size: 1.7rem; }
  h1, fieldset { grid-column: 1 / -1; }
  ol, legend { font-size: 0.82rem; }
  ol { gap: 0.1rem; }
  dd { font-size: 1rem; }
  legend { margin-bottom: 0.3rem; }
  .nights label { flex-basis: 18%; }
  .best + .keys { grid-column: 1 / -1; }
}

/* A narrow window has no room for the street beside the panel, so the panel goes across its top. */
@media (max-width: 43.75em) {
  .title { inset: 0.6rem 0.6rem auto; translate: none; width: auto; }
}
