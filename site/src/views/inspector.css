.inspector { grid-area: inspector; display: grid; grid-template-columns: minmax(0, 1fr); gap: 0.4rem; outline: none }
p, h3 { margin: 0 }
h3 { font-size: 1rem }
.invitation { display: flex; align-items: center; justify-content: center; gap: 0.5rem; padding: 0.75rem }

header { display: flex; flex-wrap: wrap; align-items: center; gap: 0.4rem }
.summary { display: flex; flex: 1 1 18rem; flex-wrap: wrap; align-items: center; gap: 0 0.5rem }
header:has(.explanation) { align-items: start }
.explanation { flex-basis: 100%; margin-top: 0.25rem; padding-left: 0.6rem; border-left: 3px solid var(--clue) }

.events { display: flex; margin: 0; padding: 3px; overflow-x: auto; list-style: none; scrollbar-width: thin }
.events li { display: flex; flex: none; align-items: center; margin: 0 }
.events li + li::before { content: "←"; padding: 0 0.3rem; color: var(--muted-foreground) }
.events button { display: grid; gap: 0; padding: 0.3rem 0.6rem; border: 1px solid var(--line); border-radius: 8px; background: var(--panel); font-size: 0.85rem; text-align: left }
.events button:hover { background: var(--line) }
.events small { color: var(--muted-foreground) }
