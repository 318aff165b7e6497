.comparison { display: grid; grid-template-columns: minmax(0, 1fr); gap: 1rem; margin-top: 1.25rem }
header { display: flex; flex-wrap: wrap; align-items: center; justify-content: space-between; gap: 0.5rem }
hgroup { flex: 1 1 22rem }
h2 { font-size: 1.7rem }
.sheet { padding: 0.25rem 1rem; --row-background: var(--card); border: 1px solid var(--border); border-radius: var(--radius); background: var(--card) }
.link { text-align: start; white-space: normal }
