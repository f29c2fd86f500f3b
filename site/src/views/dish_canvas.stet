import browser
import ../canvas/layout { Layout }
import ../canvas/scene { Scene, Sight }
import ../canvas/surface { wipe }
import ../desk
import ../game
import ../inspection
import ../playback

// The scissors stay away from a body that's only being previewed.
live next_cut = if playback.mode != :idle and playback.frame.outcome == :whole {
  playback.cuts.get(playback.frame.stage)
} else {
  none
}

live sight = Sight {
  frame: playback.frame,
  marks: playback.marks,
  selected: inspection.selected,
  ancestry: inspection.events.map(event => event.square),
  stump: inspection.gap?.stump_square(),
  doomed: @next_cut?.squares else [],
  wound: if playback.frame.is_fresh_wound() {
    playback.cuts[playback.frame.stage - 1].squares
  } else {
    []
  },
}

pub view DishCanvas() {
  <div
    class="dish"
    class.cutting={playback.has_scissors}
    role="application"
    aria-label="The dish. Use the arrow keys to inspect its squares."
    tabindex="0"
    on.keydown.left.prevent={inspection.move_selection(:left)}
    on.keydown.right.prevent={inspection.move_selection(:right)}
    on.keydown.up.prevent={inspection.move_selection(:up)}
    on.keydown.down.prevent={inspection.move_selection(:down)}
    on.keydown.enter={inspection.snip(inspection.selected else return)}
    on.keydown.escape={inspection.deselect()}
  >
    <canvas
      key={desk.setups}
      role="presentation"
      on.click={click(event)}
      on.mount={await animate(element)}
    ></canvas>
  </div>
}

fn click(event: PointerEvent) {
  square =
    Layout(playback.frame.dish, event.width, event.height).square_at(event.x, event.y) else return
  if playback.can_snip(square) { return inspection.snip(square) }
  if playback.frame.dish.has(square) { inspection.select(square) } else { inspection.deselect() }
}

fn animate(canvas: HTMLCanvasElement) {
  pen = canvas.get_context("2d") else return
  var scene = Scene(game.challenge.silhouette)
  var last_time = await Window.next_frame()
  loop {
    now = await Window.next_frame()
    if Window.matches_media("(prefers-reduced-motion: reduce)") {
      scene.jump_to(@sight)
    } else {
      scene.advance(@sight, (now - last_time) / 1000.0)
    }

    last_time = now
    scene.draw(pen, wipe(canvas, pen, playback.frame.dish), @sight)
  }
}
