.neighborhood { display: grid; grid: repeat(3, var(--tile)) / repeat(3, var(--tile)); gap: 2px }
.neighborhood > div { display: grid; place-items: center; border-radius: 6px; background: var(--night) }
.neighborhood > .middle { background: #35544c }

.neighborhood .tile {
  display: grid;
  place-content: center;
  width: var(--tile);
  min-width: 0;
  height: var(--tile);
  min-height: 0;
  padding: 0;
  border: 0;
  border-radius: 6px;
  background: none;
  cursor: pointer;
}
.neighborhood .tile::after { display: none }
.neighborhood .tile:is(:hover, [aria-expanded=true]) { box-shadow: inset 0 0 0 2px #8fe0b5 }

.swatch { display: inline-grid; flex: none; place-items: center; width: 1.2rem; height: 1.2rem; border-radius: 50%; vertical-align: middle }
.swatch.blank::before { content: var(--blank-mark); color: #4d6d62; font-size: 0.8rem; line-height: 1 }
.swatch.alive { background: conic-gradient(var(--green) 25%, var(--yellow) 0 50%, var(--blue) 0 75%, var(--pink) 0) }
.swatch.nothing {
  border: 1.5px solid #a3bcb2;
  background: linear-gradient(135deg, transparent 45%, #a3bcb2 46% 54%, transparent 55%);
}

.cell::before { content: ""; width: 0.5rem; height: 0.5rem; background: #10261f99 }
.is-green { background: var(--green) }
.is-green::before { clip-path: circle(38%) }
.is-yellow { background: var(--yellow) }
.is-yellow::before { clip-path: polygon(50% 0, 97% 82%, 3% 82%) }
.is-blue { background: var(--blue) }
.is-blue::before { clip-path: inset(14%) }
.is-pink { background: var(--pink) }
.is-pink::before { clip-path: polygon(50% 0, 100% 50%, 50% 100%, 0 50%) }
