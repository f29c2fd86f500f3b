import ./card { Difference, Wanted }
import ./level { Level }
import ./levels { chameleon, hatchling, skink }
import ./notation { read_card }
import ./reason { Mismatch }
import ./trial { Trial }

// Columns and rows count from 1, as they do for the player.
fn at(column: Int, row: Int) -> Square { Square { x: column - 1, y: row - 1 } }

fn final_gap(level: Level, cards: [Card], square: Square) -> Gap {
  film = Film(Trial(cards, level.silhouette, level.cuts()))
  explain_gap(film, film.frames.size - 1, square)
}

fn wants(neighbor: Square, wanted: Wanted, found: Color?, is_flipped: Bool = false) -> Reason {
  :mismatched([Mismatch { is_flipped, differences: [Difference { neighbor, wanted, found }] }])
}

test "each square of the chameleon's lost tail leads to the stump that card 1 recolored" {
  square = each(at(2, 2), at(2, 3), at(3, 4), at(4, 4))
  chance = Chance { card: 2, parent: at(5, 3), square: at(4, 4), color: :green }
  expect final_gap(chameleon, chameleon.given, square)
    == :recolored(chance, Coloring { card: 0, color: :pink, is_from_birth: false })
}

test "without card 1, the chameleon's front leg is stopped by the leg across from it" {
  chance = Chance { card: 0, parent: at(8, 3), square: at(8, 4), color: :pink }
  expect final_gap(chameleon, chameleon.given[1..], at(8, 4))
    == :stump(Lead { chance, reason: wants(at(8, 2), :empty, :pink) })
}

test "a stump may obey a card nearer the top" {
  cards = [read_card("?P?/?Y?/??? divide .../.../...")] + chameleon.solution
  chance = Chance { card: 1, parent: at(8, 3), square: at(8, 4), color: :pink }
  expect final_gap(chameleon, cards, at(8, 4)) == :stump(Lead { chance, reason: :overruled(0) })
}

test "nothing stops a stump whose daughter keeps dying" {
  cards = ["???/?G?/??? divide .../Y.P/...", "???/?Y?/??? die"].map(read_card)
  chance = Chance { card: 0, parent: at(5, 3), square: at(4, 3), color: :yellow }
  expect final_gap(hatchling, cards, at(4, 3)) == :stump(Lead { chance, reason: :sent([:yellow]) })
}

test "a stump may be a newer cell, which got its color at birth" {
  cards = [
    "???/_G_/??? divide .../Y.P/...",
    "???/?G?/??? die",
    "???/?Y?/??? die",
    "???/?P?/??? divide .../B../...",
  ].map(read_card)
  chance = Chance { card: 0, parent: at(5, 3), square: at(4, 3), color: :yellow }
  expect final_gap(hatchling, cards, at(4, 3))
    == :recolored(chance, Coloring { card: 3, color: :blue, is_from_birth: true })
}

test "where nothing has lived, the neighbors' cards are asked" {
  expect final_gap(hatchling, hatchling.given, at(3, 3)) == :no_card([:yellow, :blue])
  expect final_gap(hatchling, hatchling.given, at(2, 3)) == :alone
  added = ["???/?Y?/??? divide .../.../...", "???/?Y?/??? divide .../P../..."].map(read_card)
  chance = Chance { card: 3, parent: at(4, 3), square: at(3, 3) }
  expect final_gap(hatchling, hatchling.given + added, at(3, 3))
    == :neighbors([Lead { chance, reason: :overruled(2) }])
}

test "a neighbor's mirrored card can match, and yet fail the way up that reaches the gap" {
  cards =
    ["?Y?/?G?/??? divide ..B/.../... mirrored", "???/?G?/??? divide .Y./.../..."].map(read_card)
  chance = Chance { card: 0, parent: at(5, 4), square: at(6, 5) }
  reason = wants(at(5, 5), :colored(:yellow), none, is_flipped: true)
  expect final_gap(skink, cards, at(6, 5)) == :neighbors([Lead { chance, reason }])
}

test "there's no stump once all of the parents' squares are empty" {
  cards = ["???/_G_/??? divide .../Y.P/...", "???/?G?/??? die", "???/?Y?/??? die"].map(read_card)
  expect final_gap(hatchling, cards, at(4, 3)) == :alone
  expect final_gap(hatchling, cards, at(5, 3)) == :no_card([:pink])
}
