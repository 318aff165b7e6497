.day {
  container-type: inline-size;
  overflow: hidden;
  border: 1px solid var(--border);
  border-radius: var(--radius);
  background: var(--card);
  break-inside: avoid;
}

header { display: flex; align-items: baseline; gap: 0.75rem; padding: 0.7rem 1rem 0.5rem }
h4 { font-size: 1.1rem; white-space: nowrap }
.day-hours { margin-inline-end: auto; color: var(--muted-foreground); font-size: 0.85rem }
.day-amount { font-size: 1.15rem; font-variant-numeric: tabular-nums }

.items {
  display: grid;
  grid-template-columns: repeat(4, minmax(0, 1fr));
  gap: 1px;
  border-top: 1px solid var(--border);
  background: var(--border);
}

@container (width < 42rem) {
  .items { grid-template-columns: repeat(2, minmax(0, 1fr)) }
}

.item { display: flex; flex-direction: column; background: var(--card) }
.ruling { padding: 0.6rem 0.85rem 0.35rem; --tone: var(--muted-foreground) }
.ruling[data-outcome="paid"] { --tone: var(--gain) }
.ruling[data-outcome="reduced"], .ruling[data-outcome="unsaid"] { --tone: var(--caution) }
.ruling[data-outcome="refused"] { --tone: var(--loss) }
.ruling[data-outcome="repeated"] { --tone: var(--repeat) }
.ruling[data-outcome="not_met"] { color: var(--muted-foreground) }

.verdict { display: flex; align-items: center; gap: 0.4rem; font-size: 0.9rem; font-weight: 550 }
.verdict :global(svg) { flex: none; color: var(--tone) }
.amount { margin-inline-start: auto; color: var(--tone); font-variant-numeric: tabular-nums }
.reason { margin-top: 0.2rem; color: var(--muted-foreground); font-size: 0.8rem; line-height: 1.35 }

.provided {
  display: flex;
  gap: 0.4rem;
  margin-top: auto;
  padding: 0.15rem 0.85rem 0.6rem;
  font-size: 0.8rem;
  font-weight: 400;
}

.provided + .provided { margin-top: 0 }

footer {
  display: flex;
  align-items: center;
  gap: 0.4rem;
  min-height: 2.5rem;
  margin: 0;
  padding: 0.25rem 0.5rem 0.25rem 0.85rem;
  border-top: 1px solid var(--border);
  color: var(--muted-foreground);
  font-size: 0.85rem;
}

footer :global(svg) { flex: none }
.nearest { flex: 1 }
.nearest b { color: var(--foreground); font-weight: 550 }
footer button { color: var(--primary-text) }
