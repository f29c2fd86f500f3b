// A lizard that the player has made or received, with their work on it.
import json { Json }
import ./card { Card }
import ./design { Design }
import ./level { Level }
import ./progress { Medal }
import ./puzzle { Puzzle }

// `best` is the player's shortest winning stack. While a lizard is being drawn, that stack and the
// cards are left alone, so that a slip of the brush costs nothing once it's undone.
pub type Lizard {
  pub readonly design: Design,
  pub readonly sent_solution: List<Card>? = none,
  pub readonly cards: List<Card> = [],
  pub readonly earlier_stacks: List<List<Card>> = [],
  pub readonly best: List<Card>? = none,
  pub readonly is_being_drawn: Bool = false,
}

pub Lizard is Json

// A new lizard starts out on the drawing board.
pub fn Lizard.made(design: Design, cards: [Card]) -> Lizard {
  Lizard { design, cards, is_being_drawn: true }
}

pub fn Lizard.received(puzzle: Puzzle) -> Lizard {
  Lizard { design: puzzle.design, sent_solution: puzzle.solution }
}

pub fn Lizard.is_received(self) -> Bool { @sent_solution is not none }

pub fn Lizard.came_as(self, puzzle: Puzzle) -> Bool {
  @design == puzzle.design and @sent_solution == puzzle.solution
}

// The player's best stack, unless the drawing has changed so that it no longer wins.
pub fn Lizard.standing_win(self) -> List<Card>? {
  best = try @best
  if @is_being_drawn and not @design.is_won_by(best) { none } else { best }
}

pub fn Lizard.solution(self) -> List<Card>? {
  if @is_received() { @sent_solution } else { @best }
}

pub fn Lizard.medal(self) -> Medal {
  best = @standing_win() else return :unsolved
  if @sent_solution is some(sent) and best.size > sent.size { :solved } else { :starred }
}

pub fn Lizard.level(self, id: Str) -> Level {
  Level {
    ..@design.level(),
    id,
    story: if @is_received() {
      "This one came by a link. Its maker has solved it, so it can be done."
    } else {
      "You drew this one. Your shortest winning stack is its solution, and sets its star."
    },
    hint: "It has been solved with {(@solution()?.size else 0).with_noun("card", "cards")}.",
    solution: @solution() else [],
  }
}

// `seen` is the stack that the player was looking at. Their tab may also have missed new limits.
pub fn Lizard.set_cards(edit self, seen: [Card], cards: [Card]) {
  if @cards == seen and not @is_being_drawn and @design.allowance.permits_all(cards) {
    @cards = cards
  }
}

pub fn Lizard.set_aside(edit self, cards: List<Card>) {
  if not cards.is_empty() and not @earlier_stacks.has(cards) { @earlier_stacks.push(cards) }
}

// The cards are tested here, since the page's trial may have been of an older drawing.
pub fn Lizard.record_win(edit self, cards: [Card]) {
  if @is_being_drawn or (@best is some(best) and best.size <= cards.size) { return }
  if @design.is_won_by(cards) { @best = some(cards) }
}

// `seen` is the design that the maker was looking at when they made the change.
pub fn Lizard.redraw(edit self, seen: Design, design: Design) {
  if @is_received() or @design != seen { return }
  @design = design
  @is_being_drawn = true
}

pub fn Lizard.leave_drawing(edit self) {
  if copy @best is some(best) and @standing_win() is none {
    @set_aside(best)
    @best = none
  }

  if not @design.allowance.permits_all(@cards) {
    @set_aside(copy @cards)
    @cards = []
  }

  @is_being_drawn = false
}
