@import "stet/look";

@palette { color: #8fdc5a }

:root {
  --radius: 10px;
  --tile: 1.7rem;
  --font-heading: "Iowan Old Style", "Palatino Linotype", Palatino, Georgia, serif;

  /* canvas/lizard.stet paints the cells in the same four colors. */
  --green: #8fdc5a;
  --yellow: #ffd04d;
  --blue: #62bdff;
  --pink: #f79ae0;
  --wrong: #ff7a66;

  /* canvas/overlay.stet rings a stump in this. */
  --clue: #ff9f1c;

  --night: #0a1613;
  --well: #0d1d19;
  --panel: #172d27;
  --line: #2c473f;
}

html, body { background: var(--night) }

.game {
  --background: var(--night);
  --card: var(--panel);
  --popover: var(--panel);
  --border: var(--line);
  --accent: var(--line);
  --secondary: var(--line);
  --muted: var(--line);
  --muted-foreground: #a3bcb2;

  max-width: 92rem;
  margin: auto;
  padding: 0.75rem 1.5rem 1.5rem;
}

/* A name may be thirty letters with no space among them. */
.game dialog h2 { overflow-wrap: anywhere }

.actions { display: flex; align-items: center; gap: 0.15rem }

.masthead { display: flex; align-items: center; gap: 0.5rem 1rem; margin-bottom: 1rem }
.masthead h1 { margin: 0; font-size: 1.35rem; line-height: 1.1; white-space: nowrap }
.masthead h1 em { display: block; color: var(--green) }

.levels { flex: 1; display: flex; gap: 0.25rem; min-width: 0; margin: 0; overflow-x: auto; scrollbar-width: thin; border: 0; box-shadow: none }
.levels [role=tab] {
  position: relative;
  flex: 1 0 auto;
  flex-direction: column;
  gap: 0.2rem;
  height: auto;
  margin: 0;
  padding: 0.45rem 0.6rem;
  border: 0;
  border-radius: var(--radius);
  font-size: 0.78rem;
}
.levels [aria-selected=true] { background: var(--panel); box-shadow: inset 0 0 0 1px var(--line) }
.levels .name { max-width: 7rem; overflow: hidden; text-overflow: ellipsis; white-space: nowrap }
.levels .thumbnail { width: 3.2rem; height: 1.6rem; fill: #5d7f74 }
.levels :has(> .medal) .thumbnail { fill: var(--green) }
.kind { position: absolute; top: 0.35rem; right: calc(50% + 1.65rem); color: var(--muted-foreground); font-size: 0.7rem }
.levels [role=tab]:has(.kind) { min-width: 5.4rem }
.medal { position: absolute; top: 0.2rem; left: calc(50% + 1.6rem); color: var(--yellow); font-size: 0.95rem }

.puzzle {
  display: grid;
  grid-template: "story stack" auto "bench stack" auto "inspector stack" 1fr / minmax(0, 1fr) 25rem;
  align-items: start;
  gap: 0.75rem 1.5rem;
  padding: 0;
}

.story { grid-area: story; display: flex; flex-wrap: wrap; align-items: baseline; gap: 0.1rem 0.75rem }
.story .par { font-size: 0.85rem }
.story .actions { margin-left: auto; flex-wrap: wrap; justify-content: end }
.story h2 { margin: 0; font: bold 1.5rem var(--font-heading); white-space: pre-wrap; overflow-wrap: anywhere }
.story p { flex-basis: 100%; margin: 0; color: #bfd3cb }

.bench { grid-area: bench; overflow: hidden; border: 1px solid var(--line); border-radius: 16px; background: var(--well) }
.dish { border-radius: 12px; outline-offset: -4px }
.dish.cutting canvas { cursor: crosshair }
.bench canvas { display: block; cursor: pointer; width: 100%; height: clamp(15rem, 100dvh - 25.5rem, 36rem) }

@media (max-width: 58rem) {
  .game { padding-inline: 0.6rem }
  .masthead { flex-wrap: wrap; justify-content: space-between }
  .masthead h1 em { display: inline }
  .levels { flex-basis: 100%; order: 1 }
  .puzzle { display: flex; flex-direction: column; align-items: stretch; gap: 0.5rem }
  .bench { display: contents }
  .bench canvas { height: min(56vw, 22rem, 70dvh) }
}

/* On a phone the cards are below the dish, so the dish stays at the top while they scroll. */
@media (max-width: 58rem) and (min-height: 36rem) {
  html { scroll-padding-top: min(58vw, 23rem) }
  .dish { position: sticky; top: 0; z-index: 2; background: var(--well); box-shadow: 0 0 0 1px var(--line) }
}
