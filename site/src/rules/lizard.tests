import ./challenge { Challenge }
import ./helpers { drawing_of, newt, newt_cards, padded_newt }
import ./level { Allowance }

const long_newt = Design { ..newt, drawing: drawing_of("ut#hh", 2, 0) }

const newt_without_pink = Design {
  ..newt,
  allowance: Allowance { cards: 4, colors: [:green, :yellow, :blue] },
}

// The maker says yes, if they're asked.
fn edited(take lizard: Lizard, design: Design) -> Lizard {
  lizard.redraw(copy lizard.design, design)
  if copy lizard.lapsed_win() is some(lapsed) { lizard.give_up(lapsed) }
  lizard.leave_drawing()
  lizard
}

test "the maker's shortest winning stack is the solution, and a tie keeps the first" {
  var lizard = padded_newt()
  for cards in [newt_cards + [newt_cards[2]], newt_cards.reversed(), newt_cards[..1]] {
    lizard.record_win(cards)
    expect lizard.solution() == newt_cards
  }

  lizard.record_win(newt_cards[..2])
  expect Challenge.of_lizard("", lizard).par() == 2 and lizard.medal() == :starred
}

test "a solution that still passes outlasts an edit" {
  lizard = edited(padded_newt(), Design { ..newt, name: "Eft", injuries: [:tail, :tail_tip] })
  expect lizard.medal() == :starred and lizard.earlier_stacks.is_empty()
}

test "a solution that fails is set aside, and the cards on show stay" {
  lizard = edited(padded_newt(), each(long_newt, Design { ..newt, injuries: [:upper_hind_leg] }))
  expect lizard.medal() == :unsolved and lizard.solution() is none
  expect lizard.earlier_stacks == [newt_cards] and lizard.cards == newt_cards
}

test "forbidden cards are set aside whole, and a solution that's still allowed stays" {
  var lizard = padded_newt()
  lizard.record_win(newt_cards[..2])
  limit = Design { ..newt, allowance: Allowance { ..newt.allowance, cards: 2 } }
  lizard = edited(lizard, each(newt_without_pink, limit))
  expect lizard.cards.is_empty() and lizard.earlier_stacks == [newt_cards]
  expect lizard.solution() == newt_cards[..2]
}

test "a change that's taken back before leaving hides the medal, but costs nothing" {
  var lizard = padded_newt()
  slip = each(long_newt, newt_without_pink)
  lizard.redraw(newt, slip)
  expect lizard.medal() == :unsolved
  expect edited(lizard, newt) == padded_newt()
}

test "a medal that's at risk outlasts leaving, and a yes about some other solution" {
  var lizard = padded_newt()
  lizard.give_up(newt_cards)
  lizard.redraw(newt, each(long_newt, newt_without_pink))
  lizard.give_up(newt_cards[..2])
  lizard.leave_drawing()
  expect edited(lizard, newt) == padded_newt()
}

test "a tab that missed an edit can't win, redraw or save forbidden cards" {
  var lizard = edited(padded_newt(), Design { ..newt_without_pink, drawing: long_newt.drawing })
  before = copy lizard
  lizard.record_win(newt_cards[..2])
  lizard.redraw(newt, long_newt)
  lizard.set_cards([], newt_cards)
  lizard.set_cards(newt_cards, newt_cards[..1])
  expect lizard == before
}

test "a received lizard keeps its design and its target, whatever the player does" {
  var lizard = Lizard.received(Puzzle(newt, newt_cards))
  lizard = edited(lizard, long_newt)
  expect lizard.design == newt and lizard.medal() == :unsolved
  lizard.record_win(newt_cards + [newt_cards[2]])
  expect lizard.medal() == :solved
  for size in [3, 2] {
    lizard.record_win(newt_cards[..size])
    expect lizard.medal() == :starred and Challenge.of_lizard("", lizard).par() == 3
  }
}
