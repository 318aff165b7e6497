.trip { display: grid; grid-template-columns: minmax(0, 1fr); gap: 0.75rem; margin-top: 1.5rem }
header { display: flex; flex-wrap: wrap; align-items: center; gap: 0.25rem }
h2 { margin-inline-end: auto; font-size: 1.7rem; overflow-wrap: anywhere }
h3 { margin-top: 0.75rem; font-size: 1.15rem }

.route { display: flex; flex-wrap: wrap; gap: 0.4rem 2rem; margin: 0; padding: 0; list-style: none }
.route li { display: grid; margin: 0 }
.route small { color: var(--muted-foreground) }
.route :global(svg) { display: inline; margin-inline: 0.4rem; color: var(--muted-foreground); vertical-align: middle }

.totals { display: flex; flex-wrap: wrap; gap: 0.5rem 2.25rem; margin: 0.25rem 0 }
.totals dt { color: var(--muted-foreground); font-size: 0.8rem; font-weight: 400 }
.totals dd { margin: 0; font-size: 1.2rem; line-height: 2.2rem; font-variant-numeric: tabular-nums }
.totals .grand dd:not(.aside) { font-size: 2rem; font-weight: 700; letter-spacing: -0.02em }
.totals .aside { color: var(--muted-foreground); font-size: 0.8rem; line-height: 1.3 }

.sum {
  display: flex;
  justify-content: space-between;
  padding: 0.75rem 1rem;
  border-top: 3px double var(--foreground);
  font-size: 1.15rem;
  font-variant-numeric: tabular-nums;
}
