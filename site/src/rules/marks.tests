import ./helpers { dish_of }
import ./notation { read_card }

const cards = ["???/?G?/??? divide .../Y.B/...", "???/?P?/??? become Y"].map(read_card)

fn marked_columns(frame: Frame) -> List<(Int, Mark)> {
  marks_on(cards, Silhouette("tOh"), frame).map(((square, mark)) => (square.x, mark))
}

test "while a body grows, only the contested squares are marked" {
  frame = Frame { dish: dish_of("...../.G.G./....."), stage: 0, generation: 1, outcome: none }
  expect marked_columns(frame) == [(2, Mark.contested)]
}

test "at the end of a stage, each wrong square is marked" {
  frame = Frame { dish: dish_of("...../B.PB./....."), stage: 0, generation: 1, outcome: :looping }
  expect marked_columns(frame) == [(0, Mark.extra), (1, Mark.missing), (2, Mark.restless)]
}
