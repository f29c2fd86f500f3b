// The cells as they're seen. They swell, slide and shrink toward whatever the dish holds, so any
// jump between generations is smooth. Nothing here affects the rules.
import ../rules/dish { Color, Direction, Dish, Square }
import ../rules/silhouette { Part, Silhouette }

// `x` and `y` are in squares, and `size` runs from 0 to 1.
pub data Blob { color: Color, x: F64, y: F64, size: F64 = 0.0 }

pub data Flesh { blobs: Map<Square, Blob> = Map() }

// Closes this share of the gap between what's seen and what's in the dish.
pub fn Flesh.approach(edit self, dish: Dish, share: F64) {
  for square in dish.squares() {
    color = dish.at(square) else continue
    if not @blobs.has(square) { @blobs[square] = @bud(square, color) }
  }

  for square, edit blob in @blobs {
    blob.x += (F64(square.x) - blob.x) * share
    blob.y += (F64(square.y) - blob.y) * share
    blob.size += ((if dish.at(square) is none { 0.0 } else { 1.0 }) - blob.size) * share
    blob.color = dish.at(square) else blob.color
  }

  @blobs.retain((square, blob) => blob.size > 0.05 or dish.at(square) is not none)
}

pub fn Flesh.split_off(edit self, squares: [Square]) -> Flesh {
  piece = Flesh { blobs: @blobs.filter((square, _) => squares.has(square)) }
  @blobs.retain((square, _) => not squares.has(square))
  piece
}

// A new cell slides out of a grown neighbor.
fn Flesh.bud(self, square: Square, color: Color) -> Blob {
  neighbors = Direction.all.map(direction => square.toward(direction))
  origin = neighbors.first_where(other => (@blobs.get(other)?.size else 0.0) > 0.5) else square
  Blob { color, x: F64(origin.x), y: F64(origin.y) }
}

// Two squares that touch at a corner are joined only if nothing else bridges them.
pub fn joined_to(square: Square, is_filled: fn(Square) -> Bool) -> List<Square> {
  Direction.all.map(direction => square.toward(direction)).filter(other => {
    is_beside = other.x == square.x or other.y == square.y
    is_filled(other)
      and (is_beside
        or not (is_filled(Square { x: square.x, y: other.y })
          or is_filled(Square { x: other.x, y: square.y })))
  })
}

// How the cell in a square is dressed. A foot's toes point away from its `ankle`, and only the
// square with the face is `facing` anywhere.
pub data Feature { radius: F64 = 0.33, ankle: Square? = none, facing: Direction? = none }

table radius_of(part: Part) -> F64 {
  :head     => 0.6
  :trunk    => 0.5
  :tail     => 0.35
  :tail_tip => 0.25
  else      => 0.24
}

pub fn features(silhouette: Silhouette) -> Map<Square, Feature> {
  head = silhouette.parts.filter((_, part) => part == :head).keys()
  facing = way_from(silhouette.parts.filter((_, part) => part == :trunk).keys(), head)
  nose = head.max_by(square => reach(square, facing))
  var found = Map<Square, Feature>()
  for square, part in silhouette.parts {
    joints = joined_to(square, other => silhouette.parts.has(other))
    is_foot = joints.size == 1 and part is not :head | :trunk | :tail | :tail_tip
    found[square] = Feature {
      radius: radius_of(part),
      ankle: if is_foot { joints[0] } else { none },
      facing: if nose == square { some(facing) } else { none },
    }
  }

  found
}

// The side on which the middle of the head lies, as seen from the middle of the trunk.
fn way_from(trunk: [Square], head: [Square]) -> Direction {
  [Direction.right, :left, :up, :down].sorted_by(way => {
    trunk.sum(square => reach(square, way)) * head.size
      - head.sum(square => reach(square, way)) * trunk.size
  })[0]
}

fn reach(square: Square, way: Direction) -> Int { square.x * way.dx + square.y * way.dy }
