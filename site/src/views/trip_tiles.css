.tiles {
  display: grid;
  grid-template-columns: repeat(auto-fill, minmax(8.25rem, 1fr));
  gap: 0.5rem;
}

.tile {
  display: flex;
  flex-direction: column;
  align-items: start;
  justify-content: space-between;
  gap: 0.25rem;
  padding: 0.55rem 0.7rem;
  border: 1px solid var(--border);
  border-radius: var(--radius);
  background: var(--card);
  text-align: start;
  white-space: normal;
}

.tile:hover { border-color: var(--primary) }

.tile[aria-pressed="true"] {
  border-color: var(--primary);
  background: var(--primary);
  color: var(--primary-foreground);
}

.tile-name { font-size: 0.8rem; line-height: 1.25; overflow-wrap: anywhere }
.tile-figures { display: flex; flex-wrap: wrap; align-items: baseline; gap: 0 0.3rem }
.tile-total { font-weight: 650; font-variant-numeric: tabular-nums }

@media (width < 40rem) {
  .tiles { grid-auto-flow: column; grid-template-columns: none; grid-auto-columns: 8.25rem; overflow-x: auto }
}
