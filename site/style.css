@import "stet/look";

@palette { color: #ffb62e }

:root {
  --radius: 12px;
  --font-heading: ui-rounded, "Hiragino Maru Gothic ProN", Georgia, "Liberation Serif", serif;
}

body { background: #1d1034 }

main {
  position: fixed;
  inset: 0;
  color: #fff6ec;
}

button:not(.primary, .plain, .ghost) { background: #3d2c74 }

canvas {
  position: absolute;
  inset: 0;
  z-index: -1;
  width: 100%;
  height: 100%;
  outline: none;
}

main > header {
  display: grid;
  grid-template-columns: 1fr minmax(18rem, 28rem) 1fr;
  align-items: center;
  gap: 8px 20px;
  padding: 12px 20px 28px;
  background: linear-gradient(rgb(8 30 62 / 0.8) 40%, transparent);
}

main > header h1 {
  margin: 0;
  font-size: 1.35rem;
  white-space: nowrap;
}

main > header h1 small { color: #ffd23f; font: inherit }

.panel, dialog {
  border: 1px solid rgb(255 255 255 / 0.16);
  border-radius: 20px;
  background: #1d1444;
  box-shadow: 0 16px 60px rgb(8 4 28 / 0.6);
  color: inherit;
}

dialog { width: 34rem }
dialog p { color: inherit }
dialog h2, .panel h2 { font-family: var(--font-heading); font-size: 1.7rem }

.ending {
  position: absolute;
  inset: auto 16px 16px;
  display: grid;
  justify-items: center;
  gap: 10px;
  max-width: 26rem;
  margin: auto;
  padding: 16px 24px;
  text-align: center;
}

.ending :is(h2, p) { margin: 0 }

.toolbar {
  display: flex;
  justify-content: end;
  gap: 4px;
}

.toolbar button { color: inherit }

main > footer {
  position: absolute;
  inset: auto 12px 12px;
  display: grid;
  justify-items: center;
  gap: 8px;
  text-align: center;
}

main > footer p {
  margin: 0;
  font-size: 1rem;
  text-shadow: 0 1px 4px #14123f, 0 0 10px #14123f;
}

@media (max-width: 720px) {
  main > header { grid-template-columns: minmax(0, 1fr) auto; gap: 6px; padding: 10px 12px }
  main > header h1 { font-size: 1.1rem }
  main > header .gauge { grid-area: 2 / 1 / 3 / 3 }
  .toolbar { gap: 0 }
  .toolbar button { width: 2.3rem; min-width: 0 }
}

/* A small phone held sideways has only just room for a crab and the shelf above it. */
@media (max-width: 720px) and (max-height: 420px) {
  main > header { row-gap: 2px; padding-top: 2px }
}
