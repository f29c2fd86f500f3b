.brushes { display: grid; grid-template-columns: repeat(auto-fill, minmax(9.2rem, 1fr)); gap: 0.25rem }
.brushes button { justify-content: start; gap: 0.4rem; padding-inline: 0.45rem }
.brushes button[aria-pressed=true] { background: var(--line); box-shadow: inset 0 0 0 2px var(--green) }
.brushes .paint { width: 1.2rem; height: 1.2rem; border-radius: 4px; font-size: 0.75rem }
.brushes .first-cell { width: 1.2rem; height: 1.2rem }
.words::first-letter { text-transform: uppercase }

/* The pointer is measured against this box, so it has no padding, border or gaps. */
.grid {
  display: grid;
  grid: repeat(7, minmax(0, 1fr)) / repeat(14, minmax(0, 1fr));
  width: min(100%, max(22rem, 200dvh - 51rem));
  aspect-ratio: 2;
  margin-inline: auto;
  border-radius: 6px;
  cursor: crosshair;
  touch-action: none;
  user-select: none;
}
.square { position: relative; margin: 1px; border-radius: 14%; background: var(--panel); pointer-events: none }
.square .paint { position: absolute; inset: 0; border-radius: inherit }
.square .first-cell { position: absolute; inset: 20% }
.grid:focus-visible .cursor { z-index: 1; outline: 3px solid #fffbe8 }

.paint { display: grid; flex: none; place-items: center; color: #10261fb0; line-height: 1 }
.first-cell { flex: none; border: 2px solid var(--night); border-radius: 50%; background: var(--green); box-shadow: 0 0 0 1px #fffbe8 }

.is-head { background: #f0e2a8 }
.is-trunk { background: #4fae90 }
.is-tail { background: #e0a060 }
.is-tail_tip { background: #f5cba0 }
.is-left_hind_leg { background: #8fb4e8 }
.is-left_front_leg { background: #b9a2ec }
.is-right_hind_leg { background: #7fd3dc }
.is-right_front_leg { background: #e2a3c8 }
