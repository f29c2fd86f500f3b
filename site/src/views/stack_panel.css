.stack-panel { grid-area: stack; display: flex; flex-direction: column; gap: 0.5rem }
header { display: flex; align-items: center; gap: 0.25rem }
h2 { margin: 0; font: bold 1.2rem var(--font-heading) }
.count { margin: 0 auto 0 0.5rem }

.priority { margin: 0; color: var(--muted-foreground); font-size: 0.82rem; line-height: 1.6 }

.cards { outline: none }
.cards :global(ul) { display: grid; grid-template-columns: minmax(0, 1fr); gap: 0.5rem; min-height: 0; margin: 0; padding: 0 }
.cards :global(li) {
  position: relative;
  gap: 0;
  margin: 0;
  padding: 0.35rem 0.6rem 0.55rem 0.1rem;
  border: 1px solid var(--line);
  border-radius: 12px;
  background: var(--panel);
}

.rule { flex: 1; min-width: 0; scroll-margin: 1rem }
.blamed::after, .clue::after { content: ""; position: absolute; inset: -1px; border: 2px solid #fffbe8; border-radius: 12px; pointer-events: none }
.blame, .idle { position: absolute; top: 0; right: 0; padding: 0.05rem 0.6rem; border-radius: 0 10px 0 8px; background: #fffbe8; color: var(--night); font-size: 0.72rem }
.idle { background: var(--yellow) }
.idle.needed { background: var(--line); color: var(--foreground) }
.cards :global(li:has(.clue)) { background: color-mix(in srgb, var(--clue) 22%, var(--panel)) }
.clue::after { border: 4px solid var(--clue) }
.clue .blame { padding-block: 0.15rem; background: var(--clue); font-size: 0.8rem; font-weight: bold }

/* The trace's cards step back while others explain a gap. */
.cards:has(.clue) .blamed:not(.clue)::after { border: 1px solid var(--muted-foreground) }
.cards:has(.clue) .blamed:not(.clue) .blame { background: var(--muted-foreground) }

.rank { position: absolute; top: 0.35rem; left: 0; width: 2.1rem; font: bold 1.15rem var(--font-heading); text-align: center }

.add { flex: none; min-height: 2.6rem; border: 1px dashed #5d7f74; background: none }
.add:enabled:hover { background: var(--panel) }

/* A long stack scrolls by itself, so that the dish stays in view. */
@media (min-width: 58.01rem) {
  .stack-panel { position: sticky; top: 0.75rem; max-height: calc(100dvh - 7rem) }
  .cards { overflow-y: auto; scrollbar-width: thin }
}
