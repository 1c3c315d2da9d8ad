.page { max-width: 80rem; margin: 0 auto; padding: 0 clamp(0.75rem, 3vw, 2rem) 4rem }

header {
  display: flex;
  flex-wrap: wrap;
  align-items: center;
  gap: 0.25rem 2rem;
  padding-block: 0.75rem;
  margin-bottom: 1rem;
  border-bottom: var(--stitch-line);
}

h1 { display: flex; align-items: center; gap: 0.6rem; margin: 0; font-size: 1.5rem }
h1 img { width: 1.9rem }
main, .screen { display: grid; grid-template-columns: minmax(0, 1fr); gap: 1rem }
.screen { padding: 0 }
.screens { margin: 0; border: 0; box-shadow: none }
.short-label { display: none }

@media (width < 48rem) {
  .screens { order: 1; width: 100%; flex-wrap: wrap; row-gap: 0 }
  header { padding-bottom: 0.25rem }
}

/* A phone shows the short labels, and a screen reader still says the whole ones. */
@media (width < 30rem) {
  .screens { justify-content: space-between; column-gap: 0.25rem }
  .short-label { display: inline }
  .whole-label { position: absolute; width: 1px; height: 1px; overflow: hidden; clip-path: inset(50%) }
}
