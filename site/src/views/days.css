header { display: flex; align-items: center; justify-content: space-between }
h3 { font-size: 1.15rem }

.folded {
  display: flex;
  flex-wrap: wrap;
  align-items: center;
  gap: 0.25rem 0.75rem;
  padding: 0.6rem 1rem;
  border: 1px solid var(--border);
  border-radius: var(--radius);
  background: var(--card);
  box-shadow: 0 5px 0 -2px var(--card), 0 6px 0 -2px var(--border);
}

.folded button { color: var(--primary-text) }
.folded strong { margin-inline-start: auto; font-size: 1.15rem; font-variant-numeric: tabular-nums }

.sum {
  display: flex;
  justify-content: space-between;
  padding: 0.75rem 1rem;
  border-top: 3px double var(--foreground);
  font-size: 1.15rem;
  font-variant-numeric: tabular-nums;
}
