// The dish is the grid that the cells live in.
import json { Json }

// The order of these rows settles a tie between two births that come from the same card.
pub table Color | letter: u8 {
  green         | 'G'
  yellow        | 'Y'
  blue          | 'B'
  pink          | 'P'
}

Color is Json

pub fn Color.from_letter(letter: u8) -> Color? {
  Color.all.first_where(color => color.letter == letter)
}

// The eight neighbors of a square, in reading order.
pub table Direction | dx: Int | dy: Int | label: Str {
  up_left           | -1      | -1      | "upper left"
  up                | 0       | -1      | "top"
  up_right          | 1       | -1      | "upper right"
  left              | -1      | 0       | "left"
  right             | 1       | 0       | "right"
  down_left         | -1      | 1       | "lower left"
  down              | 0       | 1       | "bottom"
  down_right        | 1       | 1       | "lower right"
}

// A lizard lies across the dish, so its mirror image swaps the top and the bottom.
pub fn Direction.flipped(self) -> Direction {
  claim result.dx == @dx and result.dy == -@dy

  match self {
    :up_left => :down_left
    :up => :down
    :up_right => :down_right
    :left | :right => self
    :down_left => :up_left
    :down => :up
    :down_right => :up_right
  }
}

pub data Square { x: Int, y: Int }

pub spec fn are_neighbors(one: Square, other: Square) -> Bool {
  one != other and -1 <= other.x - one.x <= 1 and -1 <= other.y - one.y <= 1
}

pub fn Square.toward(self, direction: Direction) -> Square {
  Square { x: @x + direction.dx, y: @y + direction.dy }
}

pub fn Square.away_from(self, direction: Direction) -> Square {
  Square { x: @x - direction.dx, y: @y - direction.dy }
}

pub fn Square.direction_to(self, neighbor: Square) -> Direction? {
  (dx, dy) = (try neighbor.x.checked_sub(@x), try neighbor.y.checked_sub(@y))
  Direction.all.first_where(direction => direction.dx == dx and direction.dy == dy)
}

pub data Dish { rows: List<List<Color?>> }

pub fn Dish.has(self, square: Square) -> Bool {
  0 <= square.y < @rows.size and 0 <= square.x < @rows[square.y].size
}

// Everything beyond the rim counts as empty.
pub fn Dish.at(self, square: Square) -> Color? {
  claim result == (@rows.get(square.y)?.get(square.x) else none)

  if @has(square) { @rows[square.y][square.x] } else { none }
}

// Makes a dish of the same size, with whatever `content` puts in each square.
pub fn Dish.refilled(self, content: pure fn(Square) -> Color?) -> Dish {
  Dish {
    rows: List.filled_by(@rows.size, y => {
      List.filled_by(@rows[y].size, x => content(Square { x, y }))
    }),
  }
}

// Every square of the dish, in reading order.
pub fn Dish.squares(self) -> List<Square> {
  claim every square: Square { result.has(square) == @has(square) }

  squares_of(@rows)
}

spec fn is_within<T>(rows: [List<T>], square: Square) -> Bool {
  0 <= square.y < rows.size and 0 <= square.x < rows[square.y].size
}

// Every square that the rows have, in reading order.
pub fn squares_of<T>(rows: [List<T>]) -> List<Square> {
  claim every square: Square { result.has(square) == is_within(rows, square) }

  var squares = List<Square>()
  for y, row in rows {
    for x in 0..row.size {
      invariant every square: Square {
        squares.has(square) == (is_within(rows, square) and (square.y, square.x) < (y, x))
      }

      squares.push(Square { x, y })
    }
  }

  squares
}
