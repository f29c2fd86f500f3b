.refusal { display: flex; align-items: center; gap: 0.5rem; margin: 0 0 0.75rem; padding-block: 0.35rem }
p { flex: 1; margin: 0 }
