.triumph { display: flex; flex-wrap: wrap; align-items: center; gap: 0.5rem; padding: 0.7rem 1rem; border: 1px solid var(--green); border-radius: 14px; background: linear-gradient(100deg, #24492c, var(--panel)) }
.triumph > div { flex: 1 1 16rem }
header { display: flex; flex-wrap: wrap; align-items: center; gap: 0 0.75rem }
h3 { margin: 0; color: var(--green); font: italic bold 1.35rem var(--font-heading) }
p { margin: 0 }

/* It has the color of the labels on the cards that it removes. */
.clear { background: var(--yellow); color: var(--night) }
.clear:hover { filter: brightness(1.1) }

@media (prefers-reduced-motion: no-preference) {
  .triumph { animation: rise 0.5s ease-out }
}
@keyframes rise { from { opacity: 0; translate: 0 0.6rem } }
