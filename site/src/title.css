.title {
  position: absolute;
  top: 50%;
  left: max(1.5rem, 3vw);
  translate: 0 -50%;
  display: grid;
  gap: 1rem;
  width: 25rem;
  max-height: calc(100% - 1rem);
  padding: 1.8rem 2rem 1.4rem;
  overflow: auto;
}

h1 {
  margin: 0;
  color: var(--gold);
  font: italic 700 3.7rem/0.92 var(--font-heading);
  text-shadow: 0 3px 0 #6b2fb8;
}

h1 small {
  color: var(--cream);
  font-size: 0.48em;
  font-weight: 400;
  text-shadow: none;
  white-space: nowrap;
}

p, ol, dl, dd { margin: 0; }

.lead { font: 1.12rem/1.35 var(--font-heading); }

ol {
  display: grid;
  gap: 0.3rem;
  padding-inline-start: 1.3rem;
  font-size: 0.95rem;
}

li { margin: 0; }
b, li::marker { color: var(--gold); }

dl {
  display: flex;
  justify-content: space-between;
  gap: 0.6rem;
  padding-block: 0.7rem;
  border-block: 1px solid var(--edge);
}

dt { color: var(--faint); font-size: 0.8rem; }
dd { font: 700 1.2rem var(--font-heading); white-space: nowrap; }

.keys, .best { color: var(--faint); font-size: 0.82rem; text-align: center; }

@media (pointer: coarse) {
  .keys { display: none; }
}

@media (max-width: 700px), (max-height: 560px) {
  .title { gap: 0.6rem; padding: 1rem 1.2rem; }
  h1 { font-size: 2.1rem; }
  .lead { display: none; }
  dl { padding-block: 0.4rem; }
}

@media (max-width: 700px) {
  .title { inset: 0.6rem 0.6rem auto; translate: none; width: auto; }
}
