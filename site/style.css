@import "stet/look";

@palette { color: #8f45e0 }

:root {
  --font-heading: "Iowan Old Style", "Palatino Linotype", Palatino, Georgia, serif;
  --gold: #ffc933;
  --cream: #fff3d6;
  --faint: #cdb9ee;
  --glass: rgb(21 10 43 / 0.86);
  --edge: rgb(255 201 51 / 0.35);
}

body {
  background: #150a2b;
  overflow: hidden;
}

main {
  position: fixed;
  inset: 0;
  color: var(--cream);
  user-select: none;
  -webkit-user-select: none;
}

canvas {
  position: absolute;
  inset: 0;
  width: 100%;
  height: 100%;
  touch-action: none;
}
