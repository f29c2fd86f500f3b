// A trial grows a body from one cell, and then makes each cut in turn and lets it heal.
import ./card { Card }
import ./dish { Dish, Square }
import ./silhouette { Silhouette }
import ./stage { Outcome, Stage, is_whole, run_stage }

pub data Cut { name: Text, squares: List<Square> }

fn wounded(dish: Dish, cut: Cut) -> Dish {
  claim every square: Square {
    result.at(square) == if cut.squares.has(square) { none } else { dish.at(square) }
  }

  dish.refilled(square => if cut.squares.has(square) { none } else { dish.at(square) })
}

// There's a stage for the growth and one for each cut, as far as the first that fails.
pub data Trial { stages: List<Stage>, is_passed: Bool } where stages.size > 0

pub fn Trial.new(cards: [Card], silhouette: Silhouette, cuts: [Cut]) -> Trial {
  claim result.is_passed
    == (result.stages.size == cuts.size + 1
      and every stage in result.stages { is_whole(cards, silhouette, stage.last()) })
  claim result.stages.size <= cuts.size + 1
  claim result.is_passed
    or not is_whole(cards, silhouette, result.stages[result.stages.size - 1].last())
  claim result.stages[0].generations[0] == silhouette.start
  claim every i in 1..result.stages.size {
    result.stages[i].generations[0] == wounded(result.stages[i - 1].last(), cuts[i - 1])
  }

  var stages: List<Stage> = [run_stage(cards, silhouette, silhouette.start)]
  for i, cut in cuts {
    if stages[i].outcome != :whole { return Trial { stages, is_passed: false } }
    stages.push(run_stage(cards, silhouette, wounded(stages[i].last(), cut)))
  }

  is_passed = stages[cuts.size].outcome == :whole
  Trial { stages, is_passed }
}

// One moment of a trial. Generations are counted from the start of their stage.
pub data Frame { dish: Dish, stage: Int, generation: Int, outcome: Outcome? }

// The whole trial as a film. Only the last frame of each stage has its outcome.
pub fn Trial.frames(self) -> List<Frame> {
  var frames = List<Frame>()
  for index, stage in @stages {
    for generation, dish in stage.generations {
      is_last = generation == stage.generations.size - 1
      outcome = if is_last { some(stage.outcome) } else { none }
      frames.push(Frame { dish, stage: index, generation, outcome })
    }
  }

  frames
}

pub fn Frame.is_fresh_wound(self) -> Bool { @stage > 0 and @generation == 0 }
