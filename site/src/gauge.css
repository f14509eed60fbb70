.gauge {
  display: grid;
  grid-template-columns: 1fr auto;
  gap: 4px 12px;
  font-size: 0.85rem;
  font-variant-numeric: tabular-nums;
  white-space: nowrap;
}

.supplies { grid-column: 1 / -1; display: flex; gap: 10px }

.tight { color: #ffd23f; line-height: 14px }

.bar {
  flex: 1;
  display: flex;
  height: 14px;
  overflow: hidden;
  border-radius: 7px;
  box-shadow: 0 0 0 2px #1c1842;
}

.white { background: #f3f0ea }
.bright { background: linear-gradient(90deg, #ff4f9a, #ff7a3c, #ffd23f, #3fe0c0) }
.ball { background: repeating-linear-gradient(120deg, #7a3f86 0 4px, #4a2768 4px 7px) }

.markers { display: flex; gap: 5px }
.markers span { width: 14px; height: 14px; border: 1px dashed #8f8ac0; border-radius: 50% }
.markers .spare { border: 3px solid #8ff0ff; background: #24123f; box-shadow: 0 0 0 2px #1c1842 }

p { margin: 0 }
.close { color: #ffd23f; font-weight: bold }
