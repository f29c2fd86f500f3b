import ./helpers { drawing_of }
import ./levels { levels }

type Column = Int where 0 <= it < 14
type Row = Int where 0 <= it < 7

test "the dish is the smallest rectangle around the body and the first cell, plus a border" {
  (left, top) = each((0, 0), (5, 3), (10, 6))
  var drawing = Drawing.blank()
  for i, part in [Part.tail_tip, :tail, :trunk, :head] {
    drawing.paint(:part(part), Square { x: left + i, y: top })
  }

  drawing.paint(:first_cell, Square { x: left + 2, y: top })
  expect drawing.silhouette() == Silhouette("utOh")
  expect drawing.cropped() == drawing_of("ut#h", 2, 0)
}

test "a first cell outside the body widens the dish, and a blank has only that" {
  expect drawing_of("..../.t#./..../....", 3, 3).silhouette() == Silhouette("t#.\n...\n..o")
  expect Drawing.blank().silhouette() == Silhouette("o")
}

test "each of the nine fits the grid, and is the same lizard when it's drawn there" {
  silhouette = levels[each(0..levels.size)].silhouette
  drawing = Drawing.of(silhouette)
  expect drawing.fits_grid() and drawing.silhouette() == silhouette
}

test "a stroke leaves no holes, and paints nothing beyond the grid" {
  var drawing = Drawing.blank()
  drawing.paint_line(:part(:tail), Square { x: -2, y: 0 }, Square { x: 3, y: 0 })
  drawing.paint_line(:part(:trunk), Square { x: 7, y: 3 }, Square { x: 4, y: 0 })
  drawing.paint_line(:eraser, Square { x: 1, y: 0 }, Square { x: 1, y: 0 })
  expect drawing.cropped() == drawing_of("t.tt#.../.....#../......#./.......#", 7, 3)
  drawing.paint_line(:first_cell, Square { x: 7, y: 3 }, Square { x: 20, y: 3 })
  expect drawing.first_cell == Square { x: 13, y: 3 }
}

test "painting agrees with a plain map of squares" (dabs: List<(Brush, Column, Row)>) {
  var drawing = Drawing.blank(), painted = Map<Square, Part>(), first = Square { x: 7, y: 3 }
  for (brush, x, y) in dabs {
    drawing.paint(brush, Square { x, y })
    match brush {
      :part(part) => painted[Square { x, y }] = part
      :eraser => _ = painted.swap_remove(Square { x, y })
      :first_cell => first = Square { x, y }
    }
  }

  used = painted.keys() + [first]
  (left, top) = (used.map(it => it.x).sorted()[0] - 1, used.map(it => it.y).sorted()[0] - 1)
  silhouette = drawing.silhouette()
  expect silhouette.parts.size == painted.size
  expect painted.all((it, part) => {
    silhouette.parts.get(Square { x: it.x - left, y: it.y - top }) == part
  })

  expect silhouette.start.at(Square { x: first.x - left, y: first.y - top }) == Color.green
  expect drawing.fits_grid() and drawing.cropped().silhouette() == silhouette
  expect Drawing.of(silhouette).cropped() == drawing.cropped()
}

test "the body is listed in reading order, even from rows of different lengths" {
  expect drawing_of(".h//t.#", 0, 0).body().map(it => (it.x, it.y)) == [(1, 0), (0, 2), (2, 2)]
}
