const lizard = Silhouette("..a###.\nutt#O#h")

fn lost(x: Int, y: Int) -> List<(Int, Int)> {
  (snip_at(lizard, Square { x, y })?.squares else []).map(square => (square.x, square.y))
}

test "a snip takes its square, and the smaller piece beyond it" {
  expect lost(2, 2) == [(1, 2), (2, 2)]
  expect lost(3, 1) == [(3, 1)]
}

test "a snip goes right across a broad trunk" { expect lost(6, 1) == [(6, 1), (6, 2), (7, 2)] }

test "a snip beside the body takes nothing" {
  expect snip_at(lizard, Square { x: 1, y: 1 }) is none
}
