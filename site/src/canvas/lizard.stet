// Draws cells as a lizard, with one skin round them all. A unit is one square.
import browser
import math { pi, tau }
import ../rules/dish { Color, Direction, Square }
import ./flesh { Blob, Feature, Flesh, joined_to }
import ./shapes { Disc, Pen, fill_disc, trace_capsule }

const skin = "#2f7560"
const skin_edge = "#8fe0b5"
const ink = "#10261f"

// style.css has the same colors, for the cards.
table paint_of(color: Color) -> Str {
  :green  => "#8fdc5a"
  :yellow => "#ffd04d"
  :blue   => "#62bdff"
  :pink   => "#f79ae0"
}

pub fn draw_lizard(pen: Pen, flesh: Flesh, features: Map<Square, Feature>, seconds: F64) {
  discs = pose(flesh, features, seconds)
  limbs = skeleton(discs, features)
  draw_skin(pen, limbs, 0.035, skin_edge)
  draw_skin(pen, limbs, 0.0, skin)
  for square, blob in flesh.blobs {
    disc = discs.get(square) else continue
    draw_cell(pen, Disc { ..disc, radius: min(disc.radius * 0.78, 0.33) }, blob.color)
    if features.get(square)?.facing is some(way) { draw_face(pen, disc, way, seconds) }
  }
}

// The faint outline of the finished lizard, which the living one grows into.
pub fn draw_ghost(pen: Pen, features: Map<Square, Feature>, seconds: F64) {
  var grown = Flesh {}
  for square, _ in features {
    grown.blobs[square] = Blob { color: :green, x: F64(square.x), y: F64(square.y), size: 1.0 }
  }

  limbs = skeleton(pose(grown, features, seconds), features)
  draw_skin(pen, limbs, 0.025, "#5d8677")
  draw_skin(pen, limbs, 0.0, "#35544c")
}

// A slow wave runs down the body, and moves its thin parts the most. It builds up from nothing,
// so a picture whose clock never starts has each cell in the center of its square.
fn pose(flesh: Flesh, features: Map<Square, Feature>, seconds: F64) -> Map<Square, Disc> {
  var discs = Map<Square, Disc>()
  for square, blob in flesh.blobs {
    radius = (features.get(square) else Feature {}).radius
    sway = (seconds * 2.0 + blob.x * 0.9).sin() * (0.65 - radius) * 0.14 * min(seconds, 1.0)
    discs[square] = Disc { x: blob.x, y: blob.y + sway, radius: radius * blob.size }
  }

  discs
}

// The pairs of discs that skin is stretched between.
fn skeleton(discs: Map<Square, Disc>, features: Map<Square, Feature>) -> List<(Disc, Disc)> {
  var limbs = List<(Disc, Disc)>()
  for square, disc in discs {
    limbs.push((disc, disc))
    joined = joined_to(square, neighbor => discs.has(neighbor))
    for direction in [Direction.up_right, :right, :down_right, :down] {
      other = discs.get(square.toward(direction)) else continue

      // Skin also spans the corners between thick parts, which rounds off a head or a haunch.
      is_thick = min(disc.radius, other.radius) > 0.34
      if is_thick or joined.has(square.toward(direction)) { limbs.push(joint(disc, other)) }
    }

    feature = features.get(square) else continue
    if feature.facing is some(way) { limbs.push(snout(disc, way)) }
    if feature.ankle is some(ankle) {
      limbs.append(toes(disc, F64(square.y - ankle.y).atan2(F64(square.x - ankle.x))))
    }
  }

  limbs
}

// A leg stays slim where it meets the trunk.
fn joint(one: Disc, other: Disc) -> (Disc, Disc) {
  widest = min(one.radius, other.radius) * 1.42
  (
    Disc { ..one, radius: min(one.radius, widest) },
    Disc { ..other, radius: min(other.radius, widest) },
  )
}

fn snout(head: Disc, way: Direction) -> (Disc, Disc) {
  length = head.radius * 0.8
  (x, y) = (head.x + F64(way.dx) * length, head.y + F64(way.dy) * length)
  (head, Disc { x, y, radius: head.radius * 0.55 })
}

fn toes(foot: Disc, heading: F64) -> List<(Disc, Disc)> {
  [heading - 0.85, heading, heading + 0.85].map(angle => {
    reach = foot.radius * 1.65
    tip = Disc {
      x: foot.x + angle.cos() * reach,
      y: foot.y + angle.sin() * reach,
      radius: foot.radius * 0.3,
    }

    (Disc { ..foot, radius: 0.0 }, tip)
  })
}

fn draw_skin(pen: Pen, limbs: [(Disc, Disc)], margin: F64, color: Str) {
  pen.fill_style = color
  for (from, to) in limbs {
    pen.begin_path()
    trace_capsule(pen, from, to, margin)
    pen.fill()
  }
}

// Each color has a nucleus of its own shape, for people who can't tell the colors apart.
fn draw_cell(pen: Pen, disc: Disc, color: Color) {
  fill_disc(pen, disc.x, disc.y, disc.radius, paint_of(color))
  (corners, turn, reach) = match color {
    :green => (16, 0.0, 0.32)
    :yellow => (3, -pi / 2.0, 0.46)
    :blue => (4, pi / 4.0, 0.42)
    :pink => (4, 0.0, 0.46)
  }

  pen.fill_style = "{ink}99"
  pen.begin_path()
  for corner in 0..corners {
    angle = turn + tau * F64(corner) / F64(corners)
    pen.line_to(
      disc.x + angle.cos() * disc.radius * reach,
      disc.y + angle.sin() * disc.radius * reach,
    )
  }

  pen.fill()
}

fn draw_face(pen: Pen, head: Disc, way: Direction, seconds: F64) {
  is_blinking = (seconds * 1.3).sin() > 0.995
  pen.save()
  pen.translate(head.x, head.y)
  pen.rotate(F64(way.dy).atan2(F64(way.dx)))
  pen.scale(head.radius, head.radius)
  draw_tongue(pen, (((seconds * 0.9).sin() - 0.94) * 16.0).clamp(0.0, 0.6))
  for side in [-1.0, 1.0] {
    fill_disc(pen, 1.08, side * 0.17, 0.045, ink)
    fill_disc(pen, 0.2, side * 0.85, 0.36, skin_edge)
    fill_disc(pen, 0.2, side * 0.85, 0.3, if is_blinking { skin } else { "#fffbe8" })
    if not is_blinking { fill_disc(pen, 0.28, side * 0.85, 0.17, ink) }
  }

  pen.restore()
}

fn draw_tongue(pen: Pen, length: F64) {
  if length <= 0.0 { return }
  pen.stroke_style = "#ff8f9b"
  pen.line_width = 0.08
  pen.begin_path()
  for side in [-1.0, 1.0] {
    pen.move_to(1.4, 0)
    pen.line_to(1.4 + length * 0.7, 0)
    pen.line_to(1.4 + length, side * length * 0.2)
  }

  pen.stroke()
}
