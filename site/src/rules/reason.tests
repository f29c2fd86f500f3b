import ./card { Wanted }
import ./helpers { dish_of }
import ./notation { read_card }

// Asks about the last card's daughter at the upper right of the cell in the middle.
fn reason_in(drawing: Str, written: [Str], color: Color? = none) -> Reason {
  (parent, square) = (Square { x: 1, y: 1 }, Square { x: 2, y: 0 })
  Chance { card: written.size - 1, parent, square, color }.reason(
    written.map(read_card),
    dish_of(drawing),
  )
}

fn differs(x: Int, y: Int, wanted: Wanted, found: Color?) -> Difference {
  Difference { neighbor: Square { x, y }, wanted, found }
}

test "a picture that fails names each neighbor that differs, even under a card that matches" {
  cards = ["???/?G?/??? die", "_Y?/*GB/??_ divide ..B/.../..."]
  differences = [
    differs(0, 0, :empty, :pink), differs(0, 1, :alive, none),
    differs(2, 1, :colored(:blue), :pink),
  ]
  expect reason_in("PY./.GP/B..", cards)
    == :mismatched([Mismatch { is_flipped: false, differences }])
}

test "a card that matches sends its daughter, unless the cell obeys another" {
  (idle, dividing) = ("???/?G?/??? divide .../.../...", "???/?G?/??? divide ..B/.../...")
  expect reason_in(".../.G./...", ["???/?Y?/??? die", dividing]) == :sent([:blue])
  expect reason_in(".../.G./...", ["???/?Y?/??? die", idle, idle, dividing]) == :overruled(1)
}

test "a mirrored card is judged only the ways up that draw the daughter" {
  expect reason_in(".../.G./.Y.", ["???/?G?/?Y? divide .../.../..B mirrored"]) == :mismatched([
    Mismatch { is_flipped: true, differences: [differs(1, 0, :colored(:yellow), none)] },
  ])
  expect reason_in(".../.G./...", ["???/?G?/?Y? divide ..B/.../..B mirrored"]) == :mismatched([
    Mismatch { is_flipped: false, differences: [differs(1, 2, :colored(:yellow), none)] },
    Mismatch { is_flipped: true, differences: [differs(1, 0, :colored(:yellow), none)] },
  ])
}

test "a daughter of another color doesn't count as the one that's asked about" {
  cards = ["???/?G?/?Y? divide ..B/.../..P mirrored"]
  expect reason_in(".../.G./.Y.", cards, color: :pink) == :mismatched([
    Mismatch { is_flipped: true, differences: [differs(1, 0, :colored(:yellow), none)] },
  ])
  expect reason_in(".../.G./.Y.", cards) == :sent([:blue])
  expect reason_in(".Y./.G./.Y.", cards) == :sent([:blue, :pink])
}
