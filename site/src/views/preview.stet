// A drawing as it will look in its dish, fully grown, with its first cell framed.
import browser
import ../canvas/scene { Scene, Sight }
import ../canvas/surface { wipe }
import ../rules/dish { Color }
import ../rules/film { Frame }
import ../rules/silhouette { Silhouette }
import ../workshop

live silhouette = workshop.drawing.silhouette()

pub view Preview() {
  rows = @silhouette.start.rows

  <figure>
    <canvas
      role="img"
      aria-label="The lizard as it will look"
      on.mount={await follow(element)}
    ></canvas>
    <figcaption class="muted">"The dish is {rows[0].size} by {rows.size}."</figcaption>
  </figure>
}

fn follow(canvas: HTMLCanvasElement) {
  pen = canvas.get_context("2d") else return
  var drawn: (Silhouette, Int)? = none
  loop {
    _ = await Window.next_frame()
    wanted = (copy @silhouette, Int(canvas.client_width))
    if drawn == wanted { continue }
    sight = grown(@silhouette)
    var scene = Scene(@silhouette)
    scene.jump_to(sight)
    scene.draw(pen, wipe(canvas, pen, sight.frame.dish), sight)
    drawn = wanted
  }
}

fn grown(silhouette: Silhouette) -> Sight {
  start = silhouette.start
  dish = start.refilled(square => {
    if silhouette.parts.has(square) { some(Color.green) } else { start.at(square) }
  })

  Sight {
    frame: Frame { dish, stage: 0, generation: 0, outcome: none },
    marks: [],
    doomed: [],
    wound: [],
    selected: silhouette.first_cell(),
    ancestry: [],
    stump: none,
  }
}
