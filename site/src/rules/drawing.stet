// A lizard's body, as a player paints it.
import ./dish { Color, Dish, Square, squares_of }
import ./silhouette { Part, Silhouette }

pub const grid_width = 14
pub const grid_height = 7

// Squares count from 0 at the top left, and any that the rows leave out are blank.
pub data Drawing { rows: List<List<Part?>>, first_cell: Square }

pub type Brush = part(Part) | eraser | first_cell

pub fn is_on_grid(square: Square) -> Bool {
  0 <= square.x < grid_width and 0 <= square.y < grid_height
}

pub fn Drawing.blank() -> Drawing {
  Drawing { rows: [], first_cell: Square { x: grid_width / 2, y: grid_height / 2 } }
}

// The body and the first cell of a silhouette, in the middle of the grid.
pub fn Drawing.of(silhouette: Silhouette) -> Drawing {
  dish = silhouette.start
  (left, top) = ((grid_width - dish.rows[0].size) / 2, (grid_height - dish.rows.size) / 2)
  first = silhouette.first_cell()
  Drawing {
    rows: rows_of(grid_width, grid_height, square => {
      silhouette.parts.get(Square { x: square.x - left, y: square.y - top })
    }),
    first_cell: Square { x: first.x + left, y: first.y + top },
  }
}

fn rows_of<T>(width: Size, height: Size, content: pure fn(Square) -> T) -> List<List<T>> {
  List.filled_by(height, y => List.filled_by(width, x => content(Square { x, y })))
}

pub fn Drawing.at(self, square: Square) -> Part? { @rows.get(square.y)?.get(square.x) else none }

pub fn Drawing.fits_grid(self) -> Bool {
  claim if result {
    every square: Square {
      if is_used(self, square) { 0 <= square.x < 14 and 0 <= square.y < 7 }
    }
  }

  @rows.size <= grid_height and @rows.all(row => row.size <= grid_width) and is_on_grid(@first_cell)
}

// The painted squares, in reading order.
pub fn Drawing.body(self) -> List<Square> {
  claim every square: Square { result.has(square) == (@at(square) is not none) }

  squares_of(@rows).filter(square => @at(square) is not none)
}

// The eraser takes only paint, so there's always a first cell.
pub fn Drawing.paint(edit self, brush: Brush, square: Square) {
  if not is_on_grid(square) { return }
  part: Part? = match brush {
    :part(part) => part
    :eraser => none
    :first_cell => {
      @first_cell = square
      return
    }
  }

  if @at(square) == part { return }
  @rows = rows_of(grid_width, grid_height, other => if other == square { part } else { @at(other) })
}

// A quick pointer skips squares, so this paints all those on the straight way between two.
pub fn Drawing.paint_line(edit self, brush: Brush, from: Square, to: Square) {
  (dx, dy) = (to.x - from.x, to.y - from.y)
  steps = max(max(dx.abs(), dy.abs()), 1)
  for step in 0..=steps {
    @paint(brush, Square {
      x: from.x + (2 * dx * step + steps).floor_div(2 * steps),
      y: from.y + (2 * dy * step + steps).floor_div(2 * steps),
    })
  }
}

// All four edges are inside the rectangle.
data Bounds { left: Int, top: Int, right: Int, bottom: Int }

spec fn is_used(drawing: Drawing, square: Square) -> Bool {
  square == drawing.first_cell or drawing.at(square) is not none
}

// The smallest rectangle around the body and the first cell.
fn Drawing.bounds(self) -> Bounds {
  claim every square: Square {
    if is_used(self, square) {
      result.left <= square.x <= result.right and result.top <= square.y <= result.bottom
    }
  }

  claim any square: Square { is_used(self, square) and square.x == result.left }
  claim any square: Square { is_used(self, square) and square.x == result.right }
  claim any square: Square { is_used(self, square) and square.y == result.top }
  claim any square: Square { is_used(self, square) and square.y == result.bottom }

  used = @body() + [@first_cell]
  (columns, rows) = (used.map(square => square.x), used.map(square => square.y))
  (some(left), some(right), some(top), some(bottom)) =
    (columns.min(), columns.max(), rows.min(), rows.max()) else panic("the first cell is there")
  Bounds { left, top, right, bottom }
}

// The same lizard with no blank edges, so that it doesn't matter where on the grid it was drawn.
pub fn Drawing.cropped(self) -> Drawing {
  spec dx = @first_cell.x - result.first_cell.x
  spec dy = @first_cell.y - result.first_cell.y
  claim every square: Square {
    every original: Square {
      if original.x == square.x + dx and original.y == square.y + dy {
        result.at(square) == @at(original)
      }
    }
  }

  bounds = @bounds()
  Drawing {
    rows: rows_of(bounds.right - bounds.left + 1, bounds.bottom - bounds.top + 1, square => {
      @at(Square { x: square.x + bounds.left, y: square.y + bounds.top })
    }),
    first_cell: Square { x: @first_cell.x - bounds.left, y: @first_cell.y - bounds.top },
  }
}

// The dish has an empty square to spare on every side.
pub fn Drawing.silhouette(self) -> Silhouette {
  spec edges = @bounds()
  claim result.start.rows.size == edges.bottom - edges.top + 3
  claim every row in result.start.rows { row.size == edges.right - edges.left + 3 }

  cropped = @cropped()
  first = Square { x: cropped.first_cell.x + 1, y: cropped.first_cell.y + 1 }
  start = Dish {
    rows: rows_of(cropped.rows[0].size + 2, cropped.rows.size + 2, square => {
      if square == first { some(Color.green) } else { none }
    }),
  }

  var parts = Map<Square, Part>()
  for square in start.squares() {
    if cropped.at(Square { x: square.x - 1, y: square.y - 1 }) is some(part) {
      parts[square] = part
    }
  }

  Silhouette { parts, start }
}
