.warnings { display: grid; grid-template-columns: minmax(0, 1fr); gap: 0.6rem }
h2 { font-size: 1.2rem }
h2, h3, p, dl, dd, ul { margin: 0 }

article {
  --tone: var(--success);
  display: grid;
  gap: 0.45rem;
  padding: 0.8rem 1rem 0.8rem 1.5rem;
  border: 1px solid var(--border);
  border-radius: var(--radius);
  background: repeating-linear-gradient(var(--tone) 0 8px, transparent 8px 13px) 0.6rem 0.7rem / 2.5px calc(100% - 1.4rem) no-repeat, var(--card);
}

.shows, .hiding { --tone: var(--warning-mark) }
.shortage { --tone: var(--destructive) }
dl { display: grid; grid-template-columns: fit-content(45%) 1fr; gap: 0.25rem 0.75rem }
dt { font-size: inherit; font-weight: 600; color: var(--foreground) }
ul { display: grid; gap: 0.3rem; padding: 0; list-style: none }
.lot-change p, .all-clear { color: var(--muted-foreground) }
.all-clear { display: grid; grid-template-columns: auto 1fr; gap: 0.5rem }
