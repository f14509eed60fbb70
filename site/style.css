@import "stet/look";

@palette { color: #ffb62e }

:root {
  --radius: 12px;
  --font-heading: ui-rounded, "Hiragino Maru Gothic ProN", Georgia, "Liberation Serif", serif;
}

body { background: #1d1034 }

main {
  position: fixed;
  inset: 0;
  color: #fff6ec;
}

canvas {
  position: absolute;
  inset: 0;
  z-index: -1;
  width: 100%;
  height: 100%;
  outline: none;
}
