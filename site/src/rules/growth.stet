// One generation of growth. Everything here reads the old dish and nothing can edit it, so no cell
// ever sees what another did in the same generation.
import ./card { Card, daughter_in, first_match }
import ./dish { Color, Direction, Dish, Square }

// A neighbor's attempt to put a daughter in a square. `card` is a position in the stack.
pub data Birth { parent: Square, card: Size, color: Color }

// This is written out, so that reordering the table of colors can't change who wins.
spec fn rank(color: Color) -> Int {
  match color {
    :green => 1
    :yellow => 2
    :blue => 3
    :pink => 4
  }
}

// The priority that the page shows: the higher card wins, and within one card the earlier color.
spec fn outranks(one: Birth, other: Birth) -> Bool {
  one.card < other.card or (one.card == other.card and rank(one.color) < rank(other.color))
}

// The parent is a neighbor, and its first matching card sends a daughter of this color here.
spec fn is_attempted(cards: [Card], dish: Dish, square: Square, birth: Birth) -> Bool {
  first_match(cards, dish, birth.parent) == birth.card and any is_flipped: Bool {
    daughter_in(cards[birth.card], dish, birth.parent, square, is_flipped) == birth.color
  }
}

fn birth_from(
  cards: [Card],
  dish: Dish,
  parent: Square,
  direction: Direction,
  is_flipped: Bool,
) -> Birth? {
  card = try first_match(cards, dish, parent)
  Birth { parent, card, color: try cards[card].daughter(dish, parent, direction, is_flipped) }
}

// Every birth that the neighbors of a square attempt in it.
pub fn births_in(cards: [Card], dish: Dish, square: Square) -> List<Birth> {
  require dish.has(square)
  claim never panics
  claim every birth in result { is_attempted(cards, dish, square, birth) }
  claim every birth: Birth {
    if is_attempted(cards, dish, square, birth) { result.has(birth) }
  }

  var births = List<Birth>()
  for done, direction in Direction.all {
    invariant every earlier in 0..done {
      way = Direction.all[earlier]
      every is_flipped: Bool {
        if birth_from(cards, dish, square.away_from(way), way, is_flipped) is some(birth) {
          births.has(birth)
        }
      }
    }

    parent = square.away_from(direction)
    if birth_from(cards, dish, parent, direction, false) is some(birth) { births.push(birth) }
    if birth_from(cards, dish, parent, direction, true) is some(birth) { births.push(birth) }
  }

  births
}

pub fn winner(births: [Birth]) -> Birth? {
  claim (result is none) == births.is_empty()
  claim if result is some(best) {
    births.has(best) and every rival in births { not outranks(rival, best) }
  }

  births.min_by(birth => (birth.card, Int(birth.color)))
}

// What a square will hold in the next generation.
pub fn fate(cards: [Card], dish: Dish, square: Square) -> Color? {
  require dish.has(square)
  claim never panics
  claim if dish.at(square) is none { result == winner(births_in(cards, dish, square))?.color }
  claim if first_match(cards, dish, square) is some(first) {
    result == match cards[first].action {
      :divide(_) => dish.at(square)
      :become(other) => some(other)
      :die => none
    }
  }

  // No birth lands on a living cell, and no cell appears out of nothing.
  claim if dish.at(square) is not none and result != dish.at(square) {
    any card in cards { card.matches(dish, square) and card.action is not :divide(_) }
  }

  claim if dish.at(square) is none and result is not none {
    any direction: Direction { dish.at(square.away_from(direction)) is not none }
  }

  color = dish.at(square) else return winner(births_in(cards, dish, square))?.color
  obeyed = first_match(cards, dish, square) else return color
  match cards[obeyed].action {
    :divide(_) => color
    :become(other) => other
    :die => none
  }
}

pub fn next_generation(cards: [Card], dish: Dish) -> Dish {
  claim never panics
  claim terminates
  claim every square: Square { result.has(square) == dish.has(square) }
  claim every square: Square {
    if dish.has(square) { result.at(square) == fate(cards, dish, square) }
  }

  dish.refilled(square => fate(cards, dish, square))
}
