// The cut that a player makes by hand.
import ./dish { Direction, Square }
import ./silhouette { Silhouette }
import ./trial { Cut }

// Cutting through a square may leave several pieces, and only the largest one stays.
pub fn snip_at(silhouette: Silhouette, square: Square) -> Cut? {
  if not silhouette.parts.has(square) { return none }
  body = silhouette.parts.keys()
  slit = slit_through(silhouette, square)
  rest = body.filter(other => not slit.has(other))
  pieces = rest.map(other => piece_around(other, rest))
  kept = pieces.max_by(piece => piece.size) else []
  Cut { name: "chosen piece", squares: body.filter(other => not kept.has(other)) }
}

// The blades go up and down from the square, as far as that part of the body does.
fn slit_through(silhouette: Silhouette, square: Square) -> List<Square> {
  column = silhouette.parts.filter(
    (other, part) => other.x == square.x and silhouette.parts.get(square) == part
  )
  piece_around(square, column.keys())
}

pub fn piece_around(start: Square, squares: [Square]) -> List<Square> {
  var piece: List<Square> = [start]
  var visited = 0
  while visited < piece.size {
    for direction in Direction.all {
      neighbor = piece[visited].toward(direction)
      if squares.has(neighbor) and not piece.has(neighbor) { piece.push(neighbor) }
    }

    visited += 1
  }

  piece
}
