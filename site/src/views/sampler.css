figure { display: flex; flex-wrap: wrap; align-items: center; gap: 1rem 2.5rem; margin: 0 }
svg { flex: 0 1 38rem; min-width: 0; padding: 0.6rem; border-radius: 6px; background: #f8f1df }
path { stroke-width: 1.7; stroke-linecap: round }
circle { fill: #c9b691 }
text { font-size: 5px; fill: #6b5940 }
figcaption { display: grid; font-size: inherit }
strong { font-family: var(--font-heading); font-size: 2rem; color: var(--foreground) }
