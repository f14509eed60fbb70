.levels {
  display: grid;
  grid-template-columns: repeat(auto-fill, minmax(11rem, 1fr));
  gap: 8px;
}

.levels button {
  display: grid;
  grid-template-columns: auto 1fr;
  align-items: center;
  gap: 0 12px;
  padding: 8px 12px;
  border-radius: var(--radius);
  background: rgb(255 255 255 / 0.06);
  text-align: start;
}

.levels button:hover { background: rgb(255 255 255 / 0.14) }

.bead {
  grid-row: span 2;
  display: grid;
  place-items: center;
  width: 2.1rem;
  height: 2.1rem;
  border: 2px dotted #8f8ac0;
  border-radius: 50%;
  font-weight: bold;
}

.finished .bead { border: none; background: #4fe0ee; color: #24123f }
.pearl .bead { background: radial-gradient(circle at 35% 30%, white, #e3bfe6); box-shadow: 0 0 12px #ffd9f0 }
