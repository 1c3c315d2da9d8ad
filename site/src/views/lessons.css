header { display: flex; flex-wrap: wrap; align-items: end; gap: 0.5rem 2rem; margin: 0 }
hgroup { flex: 1 1 22rem }

.reach { position: relative; display: flex; align-items: center; width: clamp(8rem, 32vw, 28rem); height: 1.5rem }
.yarn { height: 7px; border-radius: 4px; background: repeating-linear-gradient(120deg, #fff5 0 1.5px, transparent 1.5px 5px), #b5a78f }
.learned .yarn { background-color: #b83040 }
.pin { position: absolute; inset-block: 0; width: 1.5px; background: var(--muted-foreground) }
.pin::before { content: ""; position: absolute; top: -1px; left: -2.75px; width: 7px; height: 7px; border-radius: 50%; background: inherit }

.allowance { display: flex; align-items: center; gap: 1.25rem }
.allowance strong { flex: none; font-family: var(--font-heading); font-size: 2rem }
.allowance p { margin: 0 }
