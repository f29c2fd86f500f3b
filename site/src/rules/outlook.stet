// What the cards are doing about a square now.
import ./card { Card, first_match }
import ./dish { Direction, Dish, Square }
import ./gap { Gap }
import ./lineage { Cause, coming_change }

// Cards are given by their positions in the stack. The last three are for a square that stays
// empty.
pub type Outlook =
  | changes(Cause)
  | obeys(card: Size)
  | rests
  | alone
  | neighbors_rest
  | neighbors_obey(cards: List<Size>)

pub fn outlook(cards: [Card], dish: Dish, square: Square) -> Outlook {
  if coming_change(cards, dish, square) is some(cause) { return :changes(cause) }
  if dish.at(square) is not none {
    return :obeys(first_match(cards, dish, square) else return :rests)
  }

  neighbors = Direction.all.map(direction => square.toward(direction))
  if neighbors.all(neighbor => dish.at(neighbor) is none) { return :alone }
  in_use = Set.of(neighbors.filter_map(neighbor => first_match(cards, dish, neighbor)).sorted())
  if in_use.is_empty() { :neighbors_rest } else { :neighbors_obey(in_use.keys()) }
}

// That a square has no neighbor adds nothing to a gap that says so too, or that points to a stump.
pub fn Outlook.is_needless_beside(self, gap: Gap) -> Bool {
  self == :alone and (gap == :alone or gap.stump_square() is not none)
}
