// A lizard that the player has made or received, with their work on it.
import json { Json }
import ./card { Card }
import ./design { Design }
import ./progress { Medal }
import ./puzzle { Puzzle }
import ./stack { is_allowed }

// `best` is the player's shortest winning stack. While a lizard is being drawn, that stack and the
// cards are left alone, so that a slip of the brush costs nothing once it's undone.
pub type Lizard {
  pub readonly design: Design,
  pub readonly sent_solution: List<Card>? = none,
  pub readonly cards: List<Card> = [],
  pub readonly earlier_stacks: List<List<Card>> = [],
  pub readonly best: List<Card>? = none,
  pub readonly is_being_drawn: Bool = false,
}
  claim every method {
    if is_sound(old self) { is_sound(self) }
  }
  // A received lizard and its target never change.
  claim every method {
    @sent_solution == old @sent_solution and if @is_received() { @design == old @design }
  }
  // A stack that has been set aside is never lost.
  claim every method {
    every cards in old @earlier_stacks { @earlier_stacks.has(cards) }
  }
  // Only giving it up takes a medal for good, and app.stet claims that this takes the player's yes.
  claim every method except [give_up] { old @best is none or @best is not none }
  claim every method except [record_win, give_up] { @best == old @best }
  claim every method except [set_cards, leave_drawing] { @cards == old @cards }
  claim every method except [redraw] { @design == old @design }

// Off the drawing board, the best stack wins the lizard as it is now. This isn't a claim on the
// type itself, since then each reading of the save would run every lizard's trial.
spec fn is_sound(lizard: Lizard) -> Bool {
  lizard.is_being_drawn or if lizard.best is some(best) { lizard.design.is_won_by(best) }
}

pub Lizard is Json

// A new lizard starts out on the drawing board.
pub fn Lizard.made(design: Design, cards: [Card]) -> Lizard {
  claim is_sound(result) and result.best is none and result.solution() is none
  claim result.design == design and result.cards == cards

  Lizard { design, cards, is_being_drawn: true }
}

pub fn Lizard.received(puzzle: Puzzle) -> Lizard {
  claim is_sound(result) and result.best is none and result.cards.is_empty()
  claim result.design == puzzle.design and result.solution() == puzzle.solution

  Lizard { design: puzzle.design, sent_solution: puzzle.solution }
}

pub fn Lizard.is_received(self) -> Bool { @sent_solution is not none }

pub fn Lizard.came_as(self, puzzle: Puzzle) -> Bool {
  @design == puzzle.design and @sent_solution == puzzle.solution
}

// The player's best stack, unless the drawing has changed so that it no longer wins.
pub fn Lizard.standing_win(self) -> List<Card>? {
  best = try @best
  if @is_being_drawn and not @design.is_won_by(best) { none } else { best }
}

// The best stack, if leaving the drawing as it is would cost the medal.
pub fn Lizard.lapsed_win(self) -> List<Card>? {
  claim if is_sound(self) and @best is some(best) and not @design.is_won_by(best) {
    result == best
  } else if is_sound(self) {
    result is none
  }

  if @standing_win() is none { @best } else { none }
}

pub fn Lizard.solution(self) -> List<Card>? {
  if @is_received() { @sent_solution } else { @best }
}

pub fn Lizard.medal(self) -> Medal {
  spec has_won = @best is some(cards) and @design.is_won_by(cards)
  claim if is_sound(self) { (result != :unsolved) == has_won }
  claim if result != :unsolved {
    @best is some(cards)
      and @solution() is some(target)
      and (result == :starred) == (cards.size <= target.size)
  }

  best = @standing_win() else return :unsolved
  if @sent_solution is some(sent) and best.size > sent.size { :solved } else { :starred }
}

// `seen` is the stack that the player was looking at. Their tab may also have missed new limits.
pub fn Lizard.set_cards(edit self, seen: [Card], cards: [Card]) {
  spec is_fair =
    old @cards == seen and not old @is_being_drawn and is_allowed(old @design.allowance, cards)
  claim if is_fair { @cards == cards } else { @cards == old @cards }

  if @cards == seen and not @is_being_drawn and @design.allowance.permits_all(cards) {
    @cards = cards
  }
}

pub fn Lizard.set_aside(edit self, cards: List<Card>) {
  claim cards.is_empty() or @earlier_stacks.has(cards)
  claim @is_being_drawn == old @is_being_drawn

  if not cards.is_empty() and not @earlier_stacks.has(cards) { @earlier_stacks.push(cards) }
}

// The cards are tested here, since the page's trial may have been of an older drawing.
pub fn Lizard.record_win(edit self, cards: [Card]) {
  spec is_shortest = if old @best is some(before) { cards.size < before.size }
  claim if not @is_being_drawn and is_shortest and @design.is_won_by(cards) {
    @best is some(now) and now == cards
  } else {
    @best == old @best
  }

  if @is_being_drawn or (@best is some(best) and best.size <= cards.size) { return }
  if @design.is_won_by(cards) { @best = some(cards) }
}

// `seen` is the design that the maker was looking at when they made the change.
pub fn Lizard.redraw(edit self, seen: Design, design: Design) {
  claim @design == if old @design == seen and not @is_received() { design } else { old @design }

  if @is_received() or @design != seen { return }
  @design = design
  @is_being_drawn = true
}

// `seen` is the solution that the maker agreed to lose. Their tab may have missed an Undo or a win.
pub fn Lizard.give_up(edit self, seen: List<Card>) {
  claim if old @lapsed_win() == seen {
    @best is none and (seen.is_empty() or @earlier_stacks.has(seen))
  } else {
    identical(self, old self)
  }

  if @lapsed_win() != seen { return }
  @set_aside(seen)
  @best = none
}

// A lizard stays on the drawing board for as long as leaving would cost its medal.
pub fn Lizard.leave_drawing(edit self) {
  claim if old @lapsed_win() is none {
    not @is_being_drawn and is_allowed(@design.allowance, @cards)
  } else {
    identical(self, old self)
  }

  claim if is_allowed(@design.allowance, old @cards) {
    @cards == old @cards
  } else if old @lapsed_win() is none {
    @cards.is_empty() and @earlier_stacks.has(old @cards)
  }

  if @lapsed_win() is not none { return }
  if not @design.allowance.permits_all(@cards) {
    @set_aside(copy @cards)
    @cards = []
  }

  @is_being_drawn = false
}
