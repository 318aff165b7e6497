.trip { display: grid; grid-template-columns: minmax(0, 1fr); gap: 0.75rem; margin-top: 1.5rem }
header { display: flex; flex-wrap: wrap; align-items: center; gap: 0.25rem }
h2 { margin-inline-end: auto; font-size: 1.7rem; overflow-wrap: anywhere }

.route { display: flex; flex-wrap: wrap; gap: 0.4rem 2rem; margin: 0; padding: 0; list-style: none }
.route li { display: grid; margin: 0 }
.route small { color: var(--muted-foreground) }
.route :global(svg) { display: inline; margin-inline: 0.4rem; color: var(--muted-foreground); vertical-align: middle }
.connection { padding: 0 0.35rem; border: 1px dashed; border-radius: 3px; color: var(--primary-text); font-size: 0.75rem }

.totals { display: flex; flex-wrap: wrap; gap: 0.5rem 2.25rem; margin: 0.25rem 0 }
.totals dt { color: var(--muted-foreground); font-size: 0.8rem; font-weight: 400 }
.totals dd { margin: 0; font-size: 1.2rem; line-height: 2.2rem; font-variant-numeric: tabular-nums }
.totals .grand dd:not(.aside) { font-size: 2rem; font-weight: 700; letter-spacing: -0.02em }
.totals .aside { color: var(--muted-foreground); font-size: 0.8rem; line-height: 1.3 }

@media (width < 40rem) {
  .totals { column-gap: 1.5rem }
  .totals .grand { width: 100% }
  .totals dd { font-size: 1.05rem; line-height: 1.6rem }
}

.timing {
  display: grid;
  grid-template-columns: repeat(auto-fit, minmax(min(19rem, 100%), 1fr));
  gap: 1rem 2rem;
  padding: 0.85rem 1.25rem 1rem;
  border: 1px solid var(--border);
  border-radius: var(--radius);
  background: var(--card);
}

.trial {
  display: flex;
  flex-wrap: wrap;
  align-items: center;
  gap: 0.4rem;
  min-height: 2.7rem;
  margin-top: -0.25rem;
  padding: 0.25rem 0.5rem 0.25rem 1.25rem;
  border: 1px solid transparent;
  border-radius: var(--radius);
  color: var(--muted-foreground);
  font-size: 0.85rem;
}

.trial p { margin-inline-end: auto }

/* It stays in sight, so that tried times are never mistaken for booked ones. */
.trial.active {
  position: sticky;
  z-index: 2;
  inset-block: 0.5rem;
  border-color: var(--caution);
  background: var(--highlight);
  color: var(--foreground);
}

@media print {
  .trial.active { position: static }
}
