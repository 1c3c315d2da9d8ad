.sample { display: flex; flex-wrap: wrap; align-items: center; gap: 0.4rem 1rem; padding: 0.45rem 0.6rem 0.45rem 0.9rem; border-radius: var(--radius); background: var(--warning-soft) }
.sample p { flex: 1 1 20rem; margin: 0 }
.sample button { background: var(--card); box-shadow: 0 0 0 1px var(--border) }
