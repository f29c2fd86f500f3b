.help { width: min(38rem, 100vw - 1.5rem); max-width: none; background: var(--panel) }
h2 { font: bold 1.5rem var(--font-heading); outline: none }
h3 { margin: 1rem 0 0; color: var(--green); font-size: 1rem }
h3 + p { margin-top: 0.2rem }
p { line-height: 1.6 }
footer { display: flex; flex-wrap: wrap; justify-content: end; gap: 0.5rem; margin-top: 1rem }
