.color-row { display: grid; grid-template-columns: minmax(0, 1fr) auto; align-items: end; gap: 0.75rem }
.color-row label { margin: 0 }
.shapes { grid-template-columns: repeat(8, 1fr) }
.shapes label { padding: 0.15rem; background: #f8f1df }
svg { width: 100%; pointer-events: none }

@media (width < 30rem) {
  .shapes { grid-template-columns: repeat(4, 1fr) }
}
