// Draws the whole canvas: the dish, the silhouette, the lizard and the marks on it.
import browser
import ../rules/marks { Mark }
import ../rules/film { Frame }
import ./overlay { draw_mark, draw_selection, draw_stump }
import ./scissors { draw_scissors }
import ../rules/dish { Square }
import ../rules/silhouette { Silhouette }
import ./flesh { Feature, Flesh, features }
import ./layout { Layout }
import ./lizard { draw_ghost, draw_lizard }
import ./shapes { Pen }

// What the canvas is asked to show. `doomed` has the squares that are about to be cut, and
// `wound` has those that just were.
pub data Sight {
  frame: Frame,
  marks: List<(Square, Mark)>,
  doomed: List<Square>,
  wound: List<Square>,
  selected: Square?,
  ancestry: List<Square>,
  stump: Square?,
}

// What the picture remembers from one frame of animation to the next. Times are in seconds.
pub type Scene {
  silhouette: Silhouette,
  features: Map<Square, Feature>,
  flesh: Flesh = Flesh {},
  time: F64 = 0.0,
  doomed: List<Square> = [],
  time_doomed: F64 = 0.0,
  severed: Flesh = Flesh {},
  time_severed: F64 = 0.0,
}

pub fn Scene.new(silhouette: Silhouette) -> Scene {
  Scene { silhouette, features: features(silhouette) }
}

pub fn Scene.advance(edit self, sight: Sight, elapsed: F64) {
  @time += elapsed
  piece = @flesh.split_off(sight.wound)
  if not piece.blobs.is_empty() {
    @severed = piece
    @time_severed = @time
  }

  if sight.doomed != @doomed {
    @doomed = sight.doomed
    @time_doomed = @time
  }

  @flesh.approach(sight.frame.dish, 1.0 - (-elapsed * 11.0).exp())
}

// Shows the dish at once, for people who have asked for less motion. The clock doesn't run here, so
// anything that was kept from an animation would stay for good.
pub fn Scene.jump_to(edit self, sight: Sight) {
  self = Scene { silhouette: @silhouette, features: @features }
  @flesh.approach(sight.frame.dish, 1.0)
}

pub fn Scene.draw(self, pen: Pen, layout: Layout, sight: Sight) {
  pen.save()
  pen.translate(layout.left, layout.top)
  pen.scale(layout.scale, layout.scale)
  pen.translate(0.5, 0.5)  // A square's coordinates are now those of its center.
  pen.line_cap = :round
  draw_dish(pen, @silhouette)
  draw_ghost(pen, @features, @time)
  draw_lizard(pen, @flesh, @features, @time)
  @draw_severed(pen)
  if sight.stump is some(square) { draw_stump(pen, square) }
  for (square, mark) in sight.marks { draw_mark(pen, square, mark) }
  if sight.selected is some(square) { draw_selection(pen, square, sight.ancestry) }
  draw_scissors(pen, sight.frame.dish, @doomed, @time - @time_doomed)
  pen.restore()
}

// A piece that's cut off twitches as it drifts away from the middle of the dish.
fn Scene.draw_severed(self, pen: Pen) {
  age = @time - @time_severed
  if age >= 1.0 { return }
  (middle_x, middle_y) =
    (F64(@silhouette.start.rows[0].size - 1) / 2.0, F64(@silhouette.start.rows.size - 1) / 2.0)
  spread = 1.0 + 0.3 * age.sqrt()
  pen.save()
  pen.global_alpha = min(1.0, (1.0 - age) * 2.5)
  pen.translate(middle_x, middle_y)
  pen.scale(spread, spread)
  pen.translate(-middle_x, -middle_y)
  draw_lizard(pen, @severed, @features, @time + age * 12.0)
  pen.restore()
}

fn draw_dish(pen: Pen, silhouette: Silhouette) {
  for square in silhouette.start.squares() {
    pen.fill_style = if silhouette.parts.has(square) { "#29463e" } else { "#122622" }
    pen.begin_path()
    pen.round_rect(F64(square.x) - 0.475, F64(square.y) - 0.475, 0.95, 0.95, 0.16)
    pen.fill()
  }
}
