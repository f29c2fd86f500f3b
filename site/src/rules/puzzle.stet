// A lizard together with a stack that wins it. Nothing else can be shared or received.
import ./card { Card }
import ./design { Design, Problem }

pub type Puzzle { pub readonly design: Design, pub readonly solution: List<Card> }
  claim @design.is_won_by(@solution)

pub type Refusal = unreadable | unplayable(List<Problem>) | forbidden_solution | failing_solution

pub fn Puzzle.new(design: Design, solution: [Card]) -> Puzzle {
  claim succeeds == design.is_won_by(solution)
  claim if succeeds { result.design == design and result.solution == solution }

  if not design.is_playable() { fail Refusal.unplayable(design.problems()) }
  if not design.allowance.permits_all(solution) { fail Refusal.forbidden_solution }
  if not design.is_won_by(solution) { fail Refusal.failing_solution }
  Puzzle { design, solution }
}

// This is none unless the solution wins. Where the lizard lies on the grid is left out.
pub fn puzzle_to_share(design: Design, solution: [Card]) -> Puzzle? {
  spec sent = Design { ..design, drawing: design.drawing.cropped() }
  claim (result is not none) == sent.is_won_by(solution)
  claim if result is some(puzzle) { puzzle.design == sent and puzzle.solution == solution }

  Puzzle(Design { ..design, drawing: design.drawing.cropped() }, solution) catch _ { none }
}

pub fn Refusal.words(self) -> Text {
  match self {
    :unreadable => "It can't be read. Part of it may be missing, so ask for it again."
    :unplayable(problems) => "Its lizard breaks the rules. {problems[0].words()}"
    :forbidden_solution => "Its solution uses more than its own limits allow."
    :failing_solution => "Its solution doesn't pass the test, so it may be impossible."
  }
}
