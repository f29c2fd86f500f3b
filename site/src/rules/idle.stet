// Finds the cards that change no cell in a trial, and those of them that a win can do without.
import ./card { Card, first_match }
import ./dish { Dish, Square }
import ./growth { births_in, fate, winner }
import ./lineage { coming_change }
import ./stack { Stack }
import ./stage { Stage }
import ./trial { Trial }

// The card at this position wins a birth in the square, gives its cell a different color, or kills
// it.
spec fn is_changed_by(cards: [Card], dish: Dish, square: Square, position: Size) -> Bool {
  dish.has(square)
    and if dish.at(square) is none {
      winner(births_in(cards, dish, square))?.card == position
    } else {
      first_match(cards, dish, square) == position and fate(cards, dish, square) != dish.at(square)
    }
}

spec fn changes_dish(cards: [Card], dish: Dish, position: Size) -> Bool {
  any square: Square { is_changed_by(cards, dish, square, position) }
}

spec fn changes_stage(cards: [Card], stage: Stage, position: Size) -> Bool {
  any dish in stage.generations { changes_dish(cards, dish, position) }
}

spec fn changes_a_cell(trial: Trial, position: Size) -> Bool {
  any stage in trial.stages { changes_stage(trial.cards, stage, position) }
}

// A card that only sends the winner's color too has won no birth.
fn changer_of(cards: [Card], dish: Dish, square: Square) -> Size? {
  require dish.has(square)
  claim every position: Size {
    (result == position) == is_changed_by(cards, dish, square, position)
  }

  match try coming_change(cards, dish, square) {
    :born(birth, _, _) => birth.card
    :turned(card, _) | :died(card) => card
    :first_cell | :cut_off => none
  }
}

// The positions of the cards that change a cell, once for each change.
fn changers_in(cards: [Card], dish: Dish) -> List<Size> {
  claim every position: Size { result.has(position) == changes_dish(cards, dish, position) }

  dish.squares().filter_map(square => changer_of(cards, dish, square))
}

fn changers_during(cards: [Card], stage: Stage) -> List<Size> {
  claim every position: Size {
    result.has(position) == changes_stage(cards, stage, position)
  }

  stage.generations.flat_map(dish => changers_in(cards, dish))
}

// The positions of the idle cards, from the top down.
fn idle_cards(trial: Trial) -> List<Size> {
  claim every position: Size {
    result.has(position) == (position < trial.cards.size and not changes_a_cell(trial, position))
  }

  busy = trial.stages.flat_map(stage => changers_during(trial.cards, stage))
  var idle = List<Size>()
  for position in 0..trial.cards.size {
    invariant every other: Size {
      idle.has(other) == (other < position and not busy.has(other))
    }

    if not busy.has(position) { idle.push(position) }
  }

  idle
}

// The ids of a stack's idle cards, and of those among them that can be removed. An idle card may be
// needed all the same, since a cell that obeys it is kept from the cards below.
pub data Idle { all: List<Int> = [], spare: List<Int> = [] }

fn passes_without(stack: Stack, ids: [Int], trial: Trial) -> Bool {
  Trial(stack.cards_without(ids), trial.silhouette, trial.cuts).is_passed()
}

pub fn find_idle(stack: Stack, trial: Trial) -> Idle {
  require trial.cards == stack.cards()
  claim every position, entry in stack.entries {
    result.all.has(entry.id) == not changes_a_cell(trial, position)
  }

  claim every id in result.spare { result.all.has(id) }
  claim if passes_without(stack, result.all, trial) { result.spare == result.all }

  // Removing the spare cards takes none that changes a cell, and never costs the player the win.
  claim every position, entry in stack.entries {
    if changes_a_cell(trial, position) { not result.spare.has(entry.id) }
  }

  claim result.spare.is_empty() or passes_without(stack, result.spare, trial)

  all = idle_cards(trial).map(position => stack.entries[position].id)
  if all.is_empty() or passes_without(stack, all, trial) { return Idle { all, spare: all } }
  Idle { all, spare: spare_among(all, stack, trial) }
}

// Removing one card may leave another with no job, so this goes round until no more can go.
fn spare_among(idle: [Int], stack: Stack, trial: Trial) -> List<Int> {
  claim every id in result { idle.has(id) }
  claim result.is_empty() or passes_without(stack, result, trial)

  var spare = List<Int>()
  loop {
    found = spare.size
    for id in reverse idle {
      if spare.has(id) { continue }
      spare.push(id)
      if not passes_without(stack, spare, trial) { _ = spare.pop() }
    }

    if spare.size == found { return spare }
  }
}
