// A trial grows a body from one cell, and then makes each cut in turn and lets it heal.
import ./card { Card }
import ./dish { Dish, Square }
import ./silhouette { Silhouette }
import ./stage { Stage, is_stage, is_whole, run_stage }

pub data Cut { name: Text, squares: List<Square> }

pub fn wounded(dish: Dish, cut: Cut) -> Dish {
  claim every square: Square { result.has(square) == dish.has(square) }
  claim every square: Square {
    result.at(square) == if cut.squares.has(square) { none } else { dish.at(square) }
  }

  dish.refilled(square => if cut.squares.has(square) { none } else { dish.at(square) })
}

// There's a stage for the growth and one for each cut, as far as the first that fails. A trial
// keeps what it was run on, so nobody can take it for the trial of other cards or of another
// lizard.
pub type Trial {
  pub readonly cards: List<Card>,
  pub readonly silhouette: Silhouette,
  pub readonly cuts: List<Cut>,
  pub readonly stages: List<Stage>,
}
  claim 1 <= @stages.size <= @cuts.size + 1
  claim is_stage(@cards, @silhouette, @silhouette.start, @stages[0])
  claim every i in 1..@stages.size {
    @stages[i - 1].outcome == :whole
      and is_stage(@cards, @silhouette, wounded(@stages[i - 1].last(), @cuts[i - 1]), @stages[i])
  }
  claim @stages.size == @cuts.size + 1 or @stages[@stages.size - 1].outcome != :whole

pub fn Trial.new(cards: [Card], silhouette: Silhouette, cuts: [Cut]) -> Trial {
  claim result.cards == cards and result.silhouette == silhouette and result.cuts == cuts

  var stages: List<Stage> = [run_stage(cards, silhouette, silhouette.start)]
  for i, cut in cuts {
    if stages[i].outcome != :whole { break }
    stages.push(run_stage(cards, silhouette, wounded(stages[i].last(), cut)))
  }

  Trial { cards, silhouette, cuts, stages }
}

pub fn Trial.is_passed(self) -> Bool {
  claim result
    == (@stages.size == @cuts.size + 1
      and every stage in @stages { is_whole(@cards, @silhouette, stage.last()) })
  claim result or not is_whole(@cards, @silhouette, @stages[@stages.size - 1].last())

  @stages[@stages.size - 1].outcome == :whole
}
