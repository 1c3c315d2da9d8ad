.commissions { display: flex; gap: 0.75rem; overflow-x: auto; padding: 3px; margin: -3px }

.commission {
  display: grid;
  flex: none;
  grid-template-columns: 1fr auto;
  align-items: center;
  gap: 0.2rem 0.75rem;
  width: auto;
  min-width: 15rem;
  max-width: 100%;
  padding: 0.6rem 0.9rem 0.75rem;
  border: 1px solid var(--border);
  border-radius: var(--radius);
  text-align: start;
}

.commission[aria-pressed="true"] { background: var(--card); border-color: var(--primary); box-shadow: 0 0 0 1px var(--primary) }
.commission strong { font-family: var(--font-heading); font-size: 1.1rem }
.commission small, .commission progress { grid-column: 1 / -1 }

.new-commission { display: flex; flex: none; align-items: center; gap: 0.4rem; width: auto; padding: 0 1rem; border: var(--stitch-line); border-radius: var(--radius); color: var(--muted-foreground) }

.welcome { display: grid; justify-items: center; gap: 1rem; max-width: 32rem; margin: 3rem auto; padding: 2rem }
.welcome img { width: 5rem }
.welcome ol { display: grid; gap: 0.4rem; margin: 0 }

.workspace {
  display: grid;
  grid-template: "design side" auto "motifs side" 1fr / minmax(0, 1fr) 24rem;
  gap: 1.25rem 1.5rem;
  align-items: start;
}

.design { grid-area: design; display: grid; gap: 0.6rem }
.design header { display: flex; flex-wrap: wrap; align-items: center; justify-content: start; gap: 0.25rem 0.5rem; margin: 0 }
.design header > :last-child { margin-inline-start: auto }
.design h2 { margin: 0 }
.side { grid-area: side; display: grid; grid-template-columns: minmax(0, 1fr); gap: 1rem }
.motifs { grid-area: motifs }

@media (width < 60rem) {
  .workspace { grid-template: "design" "side" "motifs" / minmax(0, 1fr) }
}
