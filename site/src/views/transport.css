.stages { display: flex; flex-wrap: wrap; justify-content: center; gap: 0.3rem; margin: 0; padding: 0.6rem 0.5rem 0; list-style: none }
.stages li { display: flex; align-items: center; gap: 0.3rem; margin: 0; padding: 0.15rem 0.65rem; border-radius: 1rem; color: var(--muted-foreground); font-size: 0.82rem }
.stages .current { background: var(--line); color: var(--foreground) }
.stages .passed { color: var(--green) }
.stages .failed, .verdict.failed { color: #ffa596 }

.verdict { margin: 0; padding: 0 0.75rem 0.6rem; font: 1.1rem/1.3 var(--font-heading); text-align: center }

.transport { display: flex; flex-wrap: wrap; align-items: center; gap: 0.25rem 0.4rem; padding: 0.55rem 0.75rem; background: var(--panel) }
.transport input { flex: 1; width: 3rem; min-width: 0 }
.run { min-width: 8.6rem }
.generation { min-width: 6rem; font-size: 0.85rem; font-variant-numeric: tabular-nums; text-align: right }

@media (max-width: 32rem) {
  .verdict { min-height: 3.5rem }
  .generation { flex-basis: 100%; text-align: center }
}
