.tools { display: flex; gap: 0.15rem; margin-inline-start: auto }
.backups { display: grid; gap: 0.4rem }
.backups p { margin: 0 0 0.3rem }
