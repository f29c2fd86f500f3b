// A stage runs the cards until the body settles, repeats itself or runs out of time.
import ./card { Card }
import ./dish { Dish, Square }
import ./growth { next_generation }
import ./silhouette { Silhouette }

// A stage that has neither settled nor repeated itself by this generation is given up.
pub const patience = 60

pub type Outcome = whole | misshapen | looping | out_of_time

// The first growth, or the healing of one cut.
pub data Stage { generations: List<Dish>, outcome: Outcome } where generations.size > 0

pub fn Stage.last(self) -> read Dish {
  claim @generations.last() == result

  @generations[@generations.size - 1]
}

// The silhouette is matched cell for cell, and another generation would change nothing at all.
pub spec fn is_whole(cards: [Card], silhouette: Silhouette, dish: Dish) -> Bool {
  next_generation(cards, dish) == dish and every square: Square {
    silhouette.parts.has(square) == (dish.at(square) is not none)
  }
}

// Each of these dishes is the generation after the one before it.
pub spec fn is_run(cards: [Card], start: Dish, dishes: [Dish]) -> Bool {
  dishes.size > 0
    and dishes[0] == start
    and every i in 1..dishes.size { dishes[i] == next_generation(cards, dishes[i - 1]) }
}

// The stage stopped as soon as it had nothing new to show, or else at generation 60, and its
// outcome says which. The 60 is the README's, and is written out so that a change to `patience` is
// noticed.
pub spec fn is_stage(cards: [Card], silhouette: Silhouette, start: Dish, stage: Stage) -> Bool {
  (seen, last) = (stage.generations, stage.last())
  next = next_generation(cards, last)
  is_run(cards, start, seen)
    and seen.size - 1 <= 60
    and (every i in 0..seen.size {
      every earlier in 0..i { seen[earlier] != seen[i] }
    })
    and match stage.outcome {
      :whole => is_whole(cards, silhouette, last)
      :misshapen => next == last and not is_whole(cards, silhouette, last)
      :looping => next != last and seen.has(next)
      :out_of_time => not seen.has(next) and seen.size - 1 == 60
    }
}

pub fn run_stage(cards: [Card], silhouette: Silhouette, start: Dish) -> Stage {
  claim is_stage(cards, silhouette, start, result)
  claim (result.outcome == :whole) == is_whole(cards, silhouette, result.last())

  var generations: List<Dish> = [start]
  loop {
    dish = copy generations[generations.size - 1]
    next = next_generation(cards, dish)
    if next == dish {
      outcome: Outcome = if silhouette.is_filled_by(dish) { :whole } else { :misshapen }
      return Stage { generations, outcome }
    }

    if generations.has(next) { return Stage { generations, outcome: :looping } }
    if generations.size > patience { return Stage { generations, outcome: :out_of_time } }
    generations.push(next)
  }
}

// No player is robbed by a stage that gives up early. `future` is the same body left to itself, for
// any length of time.
pub proof fn never_gives_up_on_healing(
  cards: [Card],
  silhouette: Silhouette,
  start: Dish,
  stage: Stage,
  future: [Dish],
  healed_at: Size,
) {
  require is_stage(cards, silhouette, start, stage) and is_run(cards, start, future)
  require healed_at < future.size and is_whole(cards, silhouette, future[healed_at])
  claim stage.outcome is not :looping | :misshapen
  claim if healed_at <= 60 { stage.outcome == :whole }

  // The future agrees with the stage as far as that goes, and after a repeat it only goes round.
  spec seen = stage.generations
  if healed_at < seen.size {
    runs_agree(cards, start, seen, future, healed_at)
  } else if stage.outcome != :out_of_time {
    nothing_new_comes(cards, start, seen, future, healed_at)
  }
}

proof fn runs_agree(cards: [Card], start: Dish, one: [Dish], other: [Dish], at: Size) {
  require is_run(cards, start, one) and is_run(cards, start, other)
  require at < one.size and at < other.size
  claim one[at] == other[at]

  if at > 0 { runs_agree(cards, start, one, other, at - 1) }
}

proof fn nothing_new_comes(cards: [Card], start: Dish, seen: [Dish], future: [Dish], at: Size) {
  require is_run(cards, start, seen) and seen.has(next_generation(cards, seen[seen.size - 1]))
  require is_run(cards, start, future) and at < future.size
  claim seen.has(future[at])

  if at > 0 { nothing_new_comes(cards, start, seen, future, at - 1) }
}
