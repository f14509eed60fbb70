@import "stet/look";

@palette { color: #ffb62e }

:root {
  --radius: 12px;
  --font-heading: ui-rounded, "Hiragino Maru Gothic ProN", Georgia, "Liberation Serif", serif;
}

body { background: #1d1034 }

main {
  position: fixed;
  inset: 0;
  color: #fff6ec;
}

canvas {
  position: absolute;
  inset: 0;
  z-index: -1;
  width: 100%;
  height: 100%;
  outline: none;
}

main > header {
  display: grid;
  grid-template-columns: 1fr minmax(20rem, 28rem) 1fr;
  align-items: center;
  gap: 8px 20px;
  padding: 12px 20px;
}

main > header h1 {
  margin: 0;
  font-size: 1.35rem;
  white-space: nowrap;
}
