.editor { display: flex; flex: 1; align-items: center; gap: 0.3rem; min-width: 0 }
.editor > :global(svg) { flex: none; margin-top: 1rem; color: var(--muted-foreground) }

figure { display: block; margin: 0 }
.when { --blank-mark: "?" }
.then { --blank-mark: "·" }
figcaption { margin: 0; color: var(--muted-foreground); font-size: 0.68rem; line-height: 1rem; letter-spacing: 0.08em; text-transform: uppercase }

/* Changing color and dying leave the neighbors alone, so their squares fade. */
.alone :global(.neighborhood > :not(.middle)) { opacity: 0.25 }

.settings { display: flex; flex: 1; flex-wrap: wrap; gap: 0.4rem 0.2rem; min-width: 0; margin: 1rem 0 0 0.4rem }
.settings select { width: 100%; min-width: 0; padding-inline: 0.5rem 1.4rem; font-size: 0.82rem }
.settings .end { margin-left: auto }
.mirror[aria-pressed=true] { background: var(--green); color: var(--night) }
