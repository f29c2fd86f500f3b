// Small drawing steps that the rest of the picture shares.
import browser
import math { pi, tau }

pub type Pen = CanvasRenderingContext2D

pub data Disc { x: F64, y: F64, radius: F64 }

pub fn fill_disc(pen: Pen, x: F64, y: F64, radius: F64, color: Str) {
  pen.fill_style = color
  pen.begin_path()
  pen.arc(x, y, radius, 0, tau)
  pen.fill()
}

// Adds to the path two discs and the tapering band between them.
pub fn trace_capsule(pen: Pen, from: Disc, to: Disc, margin: F64) {
  (dx, dy) = (to.x - from.x, to.y - from.y)
  heading = dy.atan2(dx)
  length = max((dx * dx + dy * dy).sqrt(), 0.001)

  // The band leaves each disc at a tangent, this far round from the heading.
  spread = ((from.radius - to.radius) / length).clamp(-1.0, 1.0).acos()
  pen.arc(from.x, from.y, from.radius + margin, heading + spread, heading + tau - spread)
  pen.arc(to.x, to.y, to.radius + margin, heading - spread, heading + spread)
}
