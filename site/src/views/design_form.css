.design-form { grid-area: stack; display: grid; grid-template-columns: minmax(0, 1fr); gap: 0.8rem; padding: 0.9rem 1rem; border: 1px solid var(--line); border-radius: 16px; background: var(--well) }
.design-form > * { margin: 0 }
p { font-size: 0.85rem; overflow-wrap: anywhere }
fieldset { display: grid; gap: 0.4rem; min-width: 0; padding: 0; border: 0; outline: none }
fieldset > * { margin: 0 }
legend { margin-bottom: 0.3rem; padding: 0 }

.choices { display: flex; flex-wrap: wrap; align-items: center; gap: 0.4rem 0.8rem }
.choices label { display: flex; align-items: center; gap: 0.25rem; margin: 0 }
.choices select { width: auto }

.cut { display: flex; align-items: center; gap: 0.5rem }
.cut select { flex: 1; min-width: 0 }
