import ./helpers { drawing_of, newt, newt_cards }
import ./level { Allowance, Injury }
import ./levels { levels }
import ./notation { read_card }
import ./puzzle { puzzle_to_share }

fn link_for(design: Design, solution: [Card]) -> Text {
  write_link(puzzle_to_share(design, solution) else panic("the solution wins"))
}

test "each of the nine comes back from its link" {
  level = levels[each(0..levels.size)]
  puzzle = read_link(link_for(Design.of(level), level.solution))
  received = puzzle.design
  expect received.name == level.name and received.drawing.silhouette() == level.silhouette
  expect received.allowance == level.allowance and received.injuries == level.injuries
  expect puzzle.solution == level.solution
}

test "any card comes back from its packing" (card: Card) { expect unpack(pack(card)) == card }

test "a lizard has the same link wherever it's drawn, and none without a winning stack" {
  moved = Design { ..newt, drawing: drawing_of("../...ut#h..", 5, 1) }
  expect link_for(moved, newt_cards) == link_for(newt, newt_cards)
  expect puzzle_to_share(newt, newt_cards[..each(0, 1)]) is none
}

test "a link that breaks a rule, or whose solution doesn't win, is refused" {
  expect read_link(spell(newt, newt_cards[..1])) fails Refusal.failing_solution
  tight = Design { ..newt, allowance: Allowance { ..newt.allowance, cards: 2 } }
  expect read_link(spell(tight, newt_cards)) fails Refusal.forbidden_solution
  wide = Design { ..newt, drawing: drawing_of("ut#hhhhhhhhhhhh", 2, 0) }
  expect read_link(spell(wide, newt_cards)) fails Refusal.unplayable([:too_large])
  expect read_link(spell(Design { ..newt, injuries: [] }, newt_cards)) fails Refusal.unplayable([
    :bad_cut_count,
  ])
}

test "a link that's cut short anywhere is unreadable" {
  link = link_for(newt, newt_cards)
  for size in 0..link.size { expect read_link(link[..size]) fails Refusal.unreadable }
}

test "a link with a wrong letter is refused, or still holds a lizard that can be won" {
  link = link_for(newt, newt_cards)
  letter = each("A", "g", "_", "7")
  for i in 0..link.size {
    puzzle = read_link(link[..i] + letter + link[i + 1..]) catch _ { continue }
    expect puzzle.design.is_won_by(puzzle.solution)
  }
}

test "any lizard in a link is refused, unless its solution wins" (
  design: Design,
  cards: List<Card>,
) {
  _ = read_link(spell(design, cards)) catch refusal {
    expect not refusal.words().is_empty()
    return
  }

  if not design.is_won_by(cards) { panic("it was accepted") }
}

test "the longest link of all leaves 500 of its 2,000 characters for the site's address" {
  design = Design {
    name: "🦎".repeat(30),
    drawing: drawing_of(List.filled(7, "#".repeat(14)).join("/"), 13, 6),
    allowance: Allowance { cards: 14, colors: Color.all },
    injuries: List.filled(5, Injury.every_limb),
  }

  busy = read_card("PPP/PPP/PPP divide PPP/P.P/PPP mirrored")
  expect spell(design, List.filled(14, busy)).size < 1500
}

test "a link that's already out there still opens" {
  link =
    "lizard=gv4-aE6E5BrfMC16nKJhwFqnRE5ld3SDRXF-z7XhZMCh7cD2YcA2d8AzIQEEgq-ZjtRhZMDkKcBap8Ajs8Cq"
      + "eYKLrfiyAgCjBLxSJl-m4pvqAMCh7UgAAAAAAAAAAMEiA2jg4ODA9mHANnfg4OAAwPZhSAAAAAAAAAAAwSIDaODg4MA2"
      + "d-Dg4OAAwDMhSAAAAAAAAAAAwLNO"
  expect read_link(link) == Puzzle(newt, newt_cards)
}
