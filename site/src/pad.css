.pad { display: flex; gap: 8px }

.pad button {
  position: relative;
  display: flex;
  align-items: center;
  justify-content: center;
  gap: 0 8px;
  padding: 8px 16px;
  border: 1px solid rgb(255 255 255 / 0.2);
  border-radius: var(--radius);
  background: rgb(54 38 96 / 0.85);
  touch-action: none;
  user-select: none;
  -webkit-user-select: none;
}

.pad button.ready { background: #ffe680; color: #24123f }
.pad button.unsafe { background: #ff5d73 }
.pad button.pulling { background: #8ff0ff; color: #24123f }
.pad button:active { translate: 0 2px }

/* A mark tells gold from red. It sits on the corner, so that no button moves under a thumb. */
.pad button svg {
  position: absolute;
  inset: -7px -4px auto auto;
  width: 20px;
  height: 20px;
  padding: 2px;
  border: 1.5px solid currentColor;
  border-radius: 50%;
  background: #fff6ec;
  stroke-width: 4;
  pointer-events: none;
}

/* Each thumb gets its own buttons, and there's no Space or E key to name. */
@media (max-width: 720px), (pointer: coarse) {
  .pad { width: 100%; gap: 6px }
  .pad button { flex: 0 1 5rem; flex-direction: column; height: min(4.5rem, 13vh); padding: 0 }
  .pad button:nth-child(2) { margin-right: auto }
  .pad button:nth-child(n + 5) b { display: none }
}
