// The scissors that close in on a wound before it's made.
import browser
import math { pi, tau }
import ../rules/dish { Dish, Square }
import ./flesh { joined_to }
import ./shapes { Disc, Pen, fill_disc, trace_capsule }

// Draws a pair at each place where the doomed squares join the rest of the body.
pub fn draw_scissors(pen: Pen, dish: Dish, doomed: [Square], seconds: F64) {
  for square in doomed {
    for stump in joined_to(square, other => dish.at(other) is not none) {
      if doomed.has(stump) { continue }
      pen.save()
      pen.translate(F64(square.x + stump.x) / 2.0, F64(square.y + stump.y) / 2.0)
      pen.rotate(F64(square.y - stump.y).atan2(F64(square.x - stump.x)) + pi / 2.0)
      draw_pair(pen, seconds)
      pen.restore()
    }
  }
}

fn draw_pair(pen: Pen, seconds: F64) {
  arrival = ((seconds - 0.5) * 2.5).clamp(0.0, 1.0)
  opening = 0.5 - ((seconds - 1.25) * 3.0).clamp(0.0, 0.3)
  pen.global_alpha = arrival
  pen.translate(-0.6 - (1.0 - arrival) * (1.0 - arrival), 0)
  pen.stroke_style = "#ff7a66"
  pen.line_width = 0.08
  for side in [-1.0, 1.0] {
    pen.save()
    pen.rotate(side * opening)
    pen.fill_style = "#e3ecef"
    pen.begin_path()
    trace_capsule(
      pen,
      Disc { x: -0.25, y: 0.0, radius: 0.08 },
      Disc { x: 1.1, y: 0.0, radius: 0.015 },
      0.0,
    )
    pen.fill()
    pen.begin_path()
    pen.ellipse(-0.5, -side * 0.05, 0.22, 0.14, 0, 0, tau)
    pen.stroke()
    pen.restore()
  }

  fill_disc(pen, 0.0, 0.0, 0.035, "#10261f")
}
