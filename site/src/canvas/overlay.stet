// What's drawn over the lizard. A unit is one square.
import browser
import math { pi, tau }
import ../rules/dish { Square }
import ../rules/marks { Mark }
import ./shapes { Pen, fill_disc }

const wrong = "#ff7a66"
const chalk = "#fffbe8"
const clue = "#ff9f1c"

pub fn draw_mark(pen: Pen, square: Square, mark: Mark) {
  pen.save()
  pen.translate(square.x, square.y)
  pen.stroke_style = wrong
  pen.line_width = 0.045
  match mark {
    :extra => {
      outline(pen, 0.45)
      fill_disc(pen, 0.3, -0.3, 0.17, wrong)
      draw_rays(pen, 0.3, -0.3, 0.09, 4, "#10261f")
    }
    :missing => {
      pen.set_line_dash([0.1, 0.11])
      outline(pen, 0.42)
      fill_disc(pen, 0.0, 0.0, 0.07, wrong)
    }
    :restless => {
      pen.set_line_dash([0.0, 0.1])
      outline(pen, 0.45)
    }
    :contested => draw_rays(pen, 0.0, 0.0, 0.18, 8, chalk)
  }

  pen.restore()
}

// Frames a square, and runs a thread from it back through its ancestors.
pub fn draw_selection(pen: Pen, square: Square, ancestry: [Square]) {
  pen.save()
  pen.line_join = :round
  pen.begin_path()
  for ancestor in ancestry { pen.line_to(ancestor.x, ancestor.y) }
  pen.stroke_style = "#10261f"
  pen.line_width = 0.11
  pen.stroke()
  pen.stroke_style = chalk
  pen.line_width = 0.05
  pen.stroke()
  for ancestor in ancestry {
    fill_disc(pen, F64(ancestor.x), F64(ancestor.y), 0.06, chalk)
  }

  pen.translate(square.x, square.y)
  outline(pen, 0.51)
  pen.restore()
}

pub fn draw_stump(pen: Pen, square: Square) {
  pen.save()
  pen.begin_path()
  pen.arc(square.x, square.y, 0.5, 0, tau)
  pen.stroke_style = "#10261f"
  pen.line_width = 0.19
  pen.stroke()
  pen.stroke_style = clue
  pen.line_width = 0.11
  pen.stroke()
  pen.restore()
}

fn outline(pen: Pen, reach: F64) {
  pen.begin_path()
  pen.round_rect(-reach, -reach, reach * 2.0, reach * 2.0, 0.14)
  pen.stroke()
}

fn draw_rays(pen: Pen, x: F64, y: F64, length: F64, count: Int, color: Str) {
  pen.stroke_style = color
  pen.begin_path()
  for ray in 0..count {
    angle = pi / 4.0 + tau * F64(ray) / F64(count)
    pen.move_to(x, y)
    pen.line_to(x + angle.cos() * length, y + angle.sin() * length)
  }

  pen.stroke()
}
