// Draws the whole canvas: the dish, the silhouette, the lizard and the marks on it.
import browser
import ../rules/dish { Dish, Square }
import ../rules/silhouette { Silhouette }
import ./flesh { Feature, Flesh, features }
import ./layout { Layout }
import ./lizard { draw_lizard }
import ./shapes { Pen, fill_disc }

// What the picture remembers from one frame of animation to the next.
pub type Scene {
  silhouette: Silhouette,
  features: Map<Square, Feature>,
  flesh: Flesh = Flesh {},
  seconds: F64 = 0.0,
}

pub fn Scene.new(silhouette: Silhouette) -> Scene {
  Scene { silhouette, features: features(silhouette) }
}

pub fn Scene.advance(edit self, dish: Dish, elapsed: F64) {
  @seconds += elapsed
  @flesh.approach(dish, 1.0 - (-elapsed * 11.0).exp())
}

// Shows the dish at once, for people who have asked for less motion.
pub fn Scene.jump_to(edit self, dish: Dish) { @flesh.approach(dish, 1.0) }

pub fn Scene.draw(self, pen: Pen, layout: Layout) {
  pen.save()
  pen.translate(layout.left, layout.top)
  pen.scale(layout.scale, layout.scale)
  pen.translate(0.5, 0.5)  // A square's coordinates are now those of its center.
  pen.line_cap = :round
  draw_dish(pen, @silhouette)
  draw_lizard(pen, @flesh, @features, @seconds)
  pen.restore()
}

fn draw_dish(pen: Pen, silhouette: Silhouette) {
  for square in silhouette.start.squares() {
    pen.fill_style = if silhouette.parts.has(square) { "#35544c" } else { "#122622" }
    pen.begin_path()
    pen.round_rect(F64(square.x) - 0.475, F64(square.y) - 0.475, 0.95, 0.95, 0.16)
    pen.fill()
  }
}
