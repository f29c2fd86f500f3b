// The squares that the dish draws attention to.
import ./card { Card }
import ./dish { Dish, Square }
import ./film { Frame }
import ./growth { births_in, fate }
import ./silhouette { Silhouette }

// A square is restless if it's still changing when its stage is over.
pub type Mark = extra | missing | restless | contested

pub fn mark_at(cards: [Card], silhouette: Silhouette, frame: Frame, square: Square) -> Mark? {
  if frame.outcome is none {
    return if is_contested(cards, frame.dish, square) { Mark.contested } else { none }
  }

  match silhouette.fault_at(frame.dish, square) {
    some(:extra) => :extra
    some(:missing) => :missing
    none if fate(cards, frame.dish, square) != frame.dish.at(square) => :restless
    none => none
  }
}

// Births of one color end the same whichever wins, so they aren't worth a mark.
fn is_contested(cards: [Card], dish: Dish, square: Square) -> Bool {
  births = births_in(cards, dish, square)
  dish.at(square) is none and births.any(birth => birth.color != births[0].color)
}

pub fn marks_on(cards: [Card], silhouette: Silhouette, frame: Frame) -> List<(Square, Mark)> {
  frame.dish.squares()
    .filter_map(square => mark_at(cards, silhouette, frame, square).map(mark => (square, mark)))
}
