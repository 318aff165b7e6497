.editor { width: min(40rem, 100vw - 1rem); max-width: none }
form { max-width: none; gap: 0.75rem }
h2 { font-size: 1.4rem }
.muted { font-size: 0.85rem }
.basics { display: grid; grid-template-columns: minmax(0, 3fr) minmax(0, 2fr); gap: 0.75rem }
.legs { display: grid; gap: 0.6rem; outline: none }

.leg {
  display: flex;
  flex-wrap: wrap;
  gap: 0.4rem 1.25rem;
  padding: 0.6rem 0.75rem 0.75rem;
  border-radius: var(--radius);
  background: var(--desk);
}

.leg-route { display: flex; flex-wrap: wrap; align-items: center; gap: 0.3rem; width: 100% }
.leg-route b { font-weight: 600 }
.leg-route select { width: auto }
.takes { margin-inline-start: 0.4rem; color: var(--muted-foreground); font-size: 0.85rem }
.connection { width: 100% }
.remove { margin-inline-start: auto }

.when { display: grid; flex: 1 1 14rem; grid-template-columns: minmax(0, 1fr) 5rem; align-content: start; gap: 0.2rem 0.4rem }
.when small, .when label { grid-column: 1 / -1 }
.when small { color: var(--muted-foreground) }
.when > input { width: 100% }
.add { margin-inline-end: auto }
