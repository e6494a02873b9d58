@import "stet/look";

@palette { color: #8f45e0 }

:root {
  --font-heading: "Iowan Old Style", "Palatino Linotype", Palatino, Georgia, serif;
  --gold: #ffc933;
  --cream: #fff3d6;
  --faint: #cdb9ee;
  --glass: rgb(21 10 43 / 0.86);
  --edge: rgb(255 201 51 / 0.35);
}

/* The layout changes at widths and heights in em, which follow the browser's font size. The
   smallest window is then 15em by 30.8em, either way up. What's hidden goes by pixels, so that
   large text loses nothing. */

body {
  background: #150a2b;
  overflow: hidden;
}

main {
  position: fixed;
  inset: 0;
  color: var(--cream);
  user-select: none;
  -webkit-user-select: none;
}

canvas {
  position: absolute;
  inset: 0;
  width: 100%;
  height: 100%;
  touch-action: none;
}

canvas.riding { cursor: crosshair; }
canvas.touring { cursor: grab; }

.panel {
  border: 1px solid var(--edge);
  border-radius: 1.1rem;
  background: #180c30;
  box-shadow: 0 1rem 3rem rgb(5 0 20 / 0.5);
  color: var(--cream);
}

button {
  min-height: 2.75rem;
  border: 1px solid var(--edge);
  border-radius: 1.4rem;
  background: #2b1752;
  color: var(--cream);
  font-size: 0.95rem;
}

.panel button { white-space: normal; }

button:hover:enabled { background: #41237a; }
button:focus-visible { outline: 2px solid var(--cream); outline-offset: 2px; }

button.gilt {
  background: linear-gradient(#ffdb63, #f5ae1b);
  color: #2a1247;
  font-size: 1.05rem;
  font-weight: 700;
}

button.gilt:hover:enabled { background: #ffe07a; }

button.round {
  flex: none;
  width: 2.75rem;
  padding: 0;
}

dialog.panel {
  display: grid;
  gap: 0.7rem;
  padding: 1.6rem;
  text-align: center;
}

dialog.panel > * { margin: 0; }
dialog::backdrop { background: rgb(12 4 32 / 0.3); backdrop-filter: none; }

dialog h2 {
  color: var(--gold);
  font: italic 700 1.8rem/1.15 var(--font-heading);
}

@media (max-width: 20em) {
  dialog.panel { padding: 1rem 0.8rem; }
  dialog h2 { font-size: 1.5rem; }
}
