.easel { grid-area: bench; display: grid; grid-template-columns: minmax(0, 1fr); gap: 0.6rem }

.outcome { grid-area: inspector; display: flex; flex-wrap: wrap; align-items: center; justify-content: center; gap: 0.5rem 1rem }
.standing { flex: 1 1 18rem }
h3 { margin: 0; color: var(--clue); font-size: 1rem }
h3.ready { color: var(--green) }
.problems { margin: 0.2rem 0 0; padding-left: 1.2rem; font-size: 0.85rem }
.problems li { margin: 0 }
.risk { margin: 0.2rem 0 0; font-size: 0.85rem }

/* The longest list would run off a laptop's screen. */
.problems:has(li:nth-child(6)) { columns: 13rem; column-gap: 1.6rem }
.problems li { break-inside: avoid }
