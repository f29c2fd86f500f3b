.share { width: min(34rem, 100vw - 1.5rem); max-width: none; background: var(--panel) }
h2 { font: bold 1.5rem var(--font-heading) }
textarea { width: 100%; height: 6.5rem; field-sizing: fixed; font: 0.8rem monospace; word-break: break-all; resize: none }
footer { display: flex; flex-wrap: wrap; justify-content: end; gap: 0.5rem; margin-top: 1rem }
p, textarea { margin-top: 0.6rem }
