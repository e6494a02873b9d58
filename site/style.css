@import "stet/look";

@palette { color: #8f45e0 }

body {
  background: #150a2b;
  overflow: hidden;
}

main {
  position: fixed;
  inset: 0;
}

canvas {
  position: absolute;
  inset: 0;
  width: 100%;
  height: 100%;
  touch-action: none;
}
