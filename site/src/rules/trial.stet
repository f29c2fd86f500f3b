// A trial grows a body from one cell, and then makes each cut in turn and lets it heal.
import ./card { Card }
import ./dish { Dish, Square }
import ./growth { next_generation }
import ./silhouette { Silhouette }

// A stage that has neither settled nor repeated itself by this generation is given up.
pub const patience = 60

pub data Cut { name: Text, squares: List<Square> }

pub type Outcome = whole | misshapen | looping | out_of_time

// The first growth, or the healing of one cut.
pub data Stage { generations: List<Dish>, outcome: Outcome } where generations.size > 0

pub fn Stage.last(self) -> read Dish { @generations[@generations.size - 1] }

// The silhouette is matched cell for cell, and another generation would change nothing at all.
spec fn is_whole(cards: [Card], silhouette: Silhouette, dish: Dish) -> Bool {
  next_generation(cards, dish) == dish and every square: Square {
    silhouette.parts.has(square) == (dish.at(square) is not none)
  }
}

fn run_stage(cards: [Card], silhouette: Silhouette, start: Dish) -> Stage {
  claim (result.outcome == :whole) == is_whole(cards, silhouette, result.last())
  claim result.generations[0] == start
  claim every i in 1..result.generations.size {
    result.generations[i] == next_generation(cards, result.generations[i - 1])
  }

  claim if result.outcome == :out_of_time { result.generations.size > 60 }

  var generations: List<Dish> = [start]
  loop {
    dish = copy generations[generations.size - 1]
    next = next_generation(cards, dish)
    if next == dish {
      outcome: Outcome = if silhouette.is_filled_by(dish) { :whole } else { :misshapen }
      return Stage { generations, outcome }
    }

    if generations.has(next) { return Stage { generations, outcome: :looping } }
    if generations.size > patience { return Stage { generations, outcome: :out_of_time } }
    generations.push(next)
  }
}

fn wounded(dish: Dish, cut: Cut) -> Dish {
  claim every square: Square {
    result.at(square) == if cut.squares.has(square) { none } else { dish.at(square) }
  }

  dish.refilled(square => if cut.squares.has(square) { none } else { dish.at(square) })
}

// There's a stage for the growth and one for each cut, as far as the first that fails.
pub data Trial { stages: List<Stage>, is_passed: Bool } where stages.size > 0

pub fn Trial.new(cards: [Card], silhouette: Silhouette, cuts: [Cut]) -> Trial {
  claim result.is_passed
    == (result.stages.size == cuts.size + 1
      and every stage in result.stages { is_whole(cards, silhouette, stage.last()) })
  claim result.stages.size <= cuts.size + 1
  claim result.is_passed
    or not is_whole(cards, silhouette, result.stages[result.stages.size - 1].last())
  claim result.stages[0].generations[0] == silhouette.start
  claim every i in 1..result.stages.size {
    result.stages[i].generations[0] == wounded(result.stages[i - 1].last(), cuts[i - 1])
  }

  var stages: List<Stage> = [run_stage(cards, silhouette, silhouette.start)]
  for i, cut in cuts {
    if stages[i].outcome != :whole { return Trial { stages, is_passed: false } }
    stages.push(run_stage(cards, silhouette, wounded(stages[i].last(), cut)))
  }

  is_passed = stages[cuts.size].outcome == :whole
  Trial { stages, is_passed }
}

// One moment of a trial. Generations are counted from the start of their stage.
pub data Frame { dish: Dish, stage: Int, generation: Int, outcome: Outcome? }

// The whole trial as a film. Only the last frame of each stage has its outcome.
pub fn Trial.frames(self) -> List<Frame> {
  var frames = List<Frame>()
  for index, stage in @stages {
    for generation, dish in stage.generations {
      is_last = generation == stage.generations.size - 1
      outcome = if is_last { some(stage.outcome) } else { none }
      frames.push(Frame { dish, stage: index, generation, outcome })
    }
  }

  frames
}

pub fn Frame.is_fresh_wound(self) -> Bool { @stage > 0 and @generation == 0 }
