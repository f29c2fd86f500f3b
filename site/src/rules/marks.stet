// The squares that the dish draws attention to.
import ./card { Card }
import ./dish { Dish, Square }
import ./film { Frame }
import ./growth { births_in, fate, next_generation }
import ./silhouette { Silhouette }
import ./stage { is_whole }

// A square is restless if it's still changing when its stage is over.
pub type Mark = extra | missing | restless | contested

pub fn mark_at(cards: [Card], silhouette: Silhouette, frame: Frame, square: Square) -> Mark? {
  require frame.dish.has(square)
  spec is_over = frame.outcome is not none
  spec is_alive = frame.dish.at(square) is not none
  spec is_in_shape = silhouette.parts.has(square)
  spec will_change = next_generation(cards, frame.dish).at(square) != frame.dish.at(square)
  spec births = births_in(cards, frame.dish, square)
  spec has_rivals = any one in births {
    any other in births { one.color != other.color }
  }

  claim (result == :extra) == (is_over and is_alive and not is_in_shape)
  claim (result == :missing) == (is_over and is_in_shape and not is_alive)
  claim (result == :restless) == (is_over and is_alive == is_in_shape and will_change)
  claim (result == :contested) == (not is_over and not is_alive and has_rivals)

  if frame.outcome is none {
    return if is_contested(cards, frame.dish, square) { Mark.contested } else { none }
  }

  match silhouette.fault_at(frame.dish, square) {
    some(:extra) => :extra
    some(:missing) => :missing
    none if fate(cards, frame.dish, square) != frame.dish.at(square) => :restless
    none => none
  }
}

// Births of one color end the same whichever wins, so they aren't worth a mark.
fn is_contested(cards: [Card], dish: Dish, square: Square) -> Bool {
  births = births_in(cards, dish, square)
  dish.at(square) is none and births.any(birth => birth.color != births[0].color)
}

pub fn marks_on(cards: [Card], silhouette: Silhouette, frame: Frame) -> List<(Square, Mark)> {
  claim every (square, mark) in result {
    frame.dish.has(square) and mark_at(cards, silhouette, frame, square) == mark
  }

  claim every square: Square {
    if frame.dish.has(square) and mark_at(cards, silhouette, frame, square) is some(mark) {
      result.has((square, mark))
    }
  }

  // A player is never told of a failure with no square to click on, or shown a fault in a whole
  // body.
  spec fits_dish = every square, _ in silhouette.parts { frame.dish.has(square) }
  claim if frame.outcome is not none and fits_dish {
    result.is_empty() == is_whole(cards, silhouette, frame.dish)
  }

  frame.dish.squares()
    .filter_map(square => mark_at(cards, silhouette, frame, square).map(mark => (square, mark)))
}
