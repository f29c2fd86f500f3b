// Finds the cards that change no cell in a trial.
import ./card { Card, first_match }
import ./dish { Dish, Square }
import ./growth { births_in, fate, winner }
import ./lineage { coming_change }
import ./trial { Trial }

// The card at this position wins a birth in the square, gives its cell a different color, or kills
// it.
spec fn is_changed_by(cards: [Card], dish: Dish, square: Square, position: Size) -> Bool {
  dish.has(square)
    and if dish.at(square) is none {
      winner(births_in(cards, dish, square))?.card == position
    } else {
      first_match(cards, dish, square) == position and fate(cards, dish, square) != dish.at(square)
    }
}

spec fn changes_a_cell(trial: Trial, position: Size) -> Bool {
  any stage in trial.stages {
    any dish in stage.generations {
      any square: Square { is_changed_by(trial.cards, dish, square, position) }
    }
  }
}

// A card that only sends the winner's color too has won no birth.
fn changer_of(cards: [Card], dish: Dish, square: Square) -> Size? {
  require dish.has(square)
  claim every position: Size {
    (result == position) == is_changed_by(cards, dish, square, position)
  }

  match try coming_change(cards, dish, square) {
    :born(birth, _, _) => birth.card
    :turned(card, _) | :died(card) => card
    :first_cell | :cut_off => none
  }
}

// The positions of the cards that change a cell, once for each change.
fn changers(trial: Trial) -> List<Size> {
  claim every position: Size { result.has(position) == changes_a_cell(trial, position) }

  trial.stages.flat_map(stage => {
    stage.generations.flat_map(dish => {
      dish.squares().filter_map(square => changer_of(trial.cards, dish, square))
    })
  })
}

// The positions of the idle cards, from the top down.
pub fn idle_cards(trial: Trial) -> List<Size> {
  claim every position: Size {
    result.has(position) == (position < trial.cards.size and not changes_a_cell(trial, position))
  }

  busy = changers(trial)
  var idle = List<Size>()
  for position in 0..trial.cards.size {
    if not busy.has(position) { idle.push(position) }
  }

  idle
}
