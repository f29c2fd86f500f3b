// A card tells the cells of one color what to do when their neighbors match its picture.
import json { Json }
import ./dish { Color, Direction, Dish, Square, are_neighbors }

// What a picture asks of one neighbor.
pub type Wanted = anything | empty | alive | colored(Color)

// Both of these have an entry for each Direction.
pub type Picture = [Wanted; 8]
pub type Daughters = [Color?; 8]

pub type Action = divide(Daughters) | become(Color) | die

// A mirrored card also applies upside down, with its picture and its daughters flipped together.
pub data Card { color: Color, picture: Picture, action: Action, is_mirrored: Bool = false }

Wanted is Json
Action is Json
Card is Json

// These specs say what a card means by coordinates alone. They leave Direction out on purpose, so
// that a slip in its table can't change them too.

// Which entry of a card lies over a neighbor. A card is three squares by three, in reading order,
// and has no entry for the middle.
spec fn entry_over(cell: Square, neighbor: Square, is_flipped: Bool) -> Int {
  column = 1 + neighbor.x - cell.x
  row = if is_flipped { 1 + cell.y - neighbor.y } else { 1 + neighbor.y - cell.y }
  place = 3 * row + column
  if place < 4 { place } else { place - 1 }
}

spec fn is_as_wanted(wanted: Wanted, content: Color?) -> Bool {
  match content {
    none => wanted is :anything | :empty
    some(color) => wanted is :anything | :alive or wanted == :colored(color)
  }
}

// The card may be held this way up, and then it shows the cell and all of its neighbors.
pub spec fn depicts(card: Card, dish: Dish, cell: Square, is_flipped: Bool) -> Bool {
  (card.is_mirrored or not is_flipped) and dish.at(cell) == card.color and every neighbor: Square {
    if are_neighbors(cell, neighbor) {
      is_as_wanted(card.picture[entry_over(cell, neighbor, is_flipped)], dish.at(neighbor))
    }
  }
}

// The daughter that a card puts in a square, when it's held over the parent this way up.
pub spec fn daughter_in(
  card: Card,
  dish: Dish,
  parent: Square,
  square: Square,
  is_flipped: Bool,
) -> Color? {
  :divide(daughters) = card.action else return none
  if not are_neighbors(parent, square) or not depicts(card, dish, parent, is_flipped) {
    return none
  }

  daughters[entry_over(parent, square, is_flipped)]
}

// The daughter that's drawn over a square, whatever the picture asks for.
pub spec fn drawing_over(card: Card, parent: Square, square: Square, is_flipped: Bool) -> Color? {
  :divide(daughters) = card.action else return none
  if not are_neighbors(parent, square) or (is_flipped and not card.is_mirrored) { return none }
  daughters[entry_over(parent, square, is_flipped)]
}

fn Wanted.accepts(self, neighbor: Color?) -> Bool {
  match self {
    :anything => true
    :empty => neighbor is none
    :alive => neighbor is not none
    :colored(color) => neighbor == color
  }
}

// The entry of a picture that lies in this direction, when the card is held that way up.
fn entry(direction: Direction, is_flipped: Bool) -> Int {
  Int(if is_flipped { direction.flipped() } else { direction })
}

pub fn Card.fits(self, dish: Dish, square: Square, is_flipped: Bool) -> Bool {
  claim result == depicts(self, dish, square, is_flipped)

  if dish.at(square) != @color or (is_flipped and not @is_mirrored) { return false }
  Direction.all.all(direction => {
    @picture[entry(direction, is_flipped)].accepts(dish.at(square.toward(direction)))
  })
}

pub fn Card.matches(self, dish: Dish, square: Square) -> Bool {
  claim result == (depicts(self, dish, square, false) or depicts(self, dish, square, true))
  claim if result { dish.at(square) == @color }

  @fits(dish, square, false) or @fits(dish, square, true)
}

// The daughter that this card, held one way up, has the cell at `parent` send in a direction.
pub fn Card.daughter(
  self,
  dish: Dish,
  parent: Square,
  direction: Direction,
  is_flipped: Bool,
) -> Color? {
  claim every square: Square {
    if square.x == parent.x + direction.dx and square.y == parent.y + direction.dy {
      result == daughter_in(self, dish, parent, square, is_flipped)
    }
  }

  :divide(daughters) = @action else return none
  if @fits(dish, parent, is_flipped) { daughters[entry(direction, is_flipped)] } else { none }
}

// The daughter that this card, held one way up, draws in a square, whether or not it matches.
pub fn Card.drawn_in(self, parent: Square, square: Square, is_flipped: Bool) -> Color? {
  claim result == drawing_over(self, parent, square, is_flipped)

  :divide(daughters) = @action else return none
  if is_flipped and not @is_mirrored { return none }
  daughters[entry(try parent.direction_to(square), is_flipped)]
}

// A neighbor that isn't what a picture asks for.
pub data Difference { neighbor: Square, wanted: Wanted, found: Color? }

pub spec fn is_difference(
  card: Card,
  dish: Dish,
  cell: Square,
  is_flipped: Bool,
  difference: Difference,
) -> Bool {
  are_neighbors(cell, difference.neighbor)
    and difference.wanted == card.picture[entry_over(cell, difference.neighbor, is_flipped)]
    and difference.found == dish.at(difference.neighbor)
    and not is_as_wanted(difference.wanted, difference.found)
}

pub fn Card.differences(self, dish: Dish, cell: Square, is_flipped: Bool) -> List<Difference> {
  require dish.has(cell)
  claim every difference: Difference {
    result.has(difference) == is_difference(self, dish, cell, is_flipped, difference)
  }

  Direction.all
    .map(direction => Difference {
      neighbor: cell.toward(direction),
      wanted: @picture[entry(direction, is_flipped)],
      found: dish.at(cell.toward(direction)),
    })
    .filter(difference => not difference.wanted.accepts(difference.found))
}

// Whatever a picture means, a cell can't tell where it is, or see past its neighbors. And a
// mirrored card can't tell a lizard's left side from its right.
pub proof fn same_view_same_match(card: Card, dish: Dish, cell: Square, other: Dish, twin: Square) {
  require dish.has(cell) and other.has(twin) and dish.at(cell) == other.at(twin)
  claim if every way: Direction { dish.at(cell.toward(way)) == other.at(twin.toward(way)) } {
    card.matches(dish, cell) == card.matches(other, twin)
  }

  spec is_reflection = every way: Direction {
    dish.at(cell.toward(way)) == other.at(twin.toward(way.flipped()))
  }

  claim if card.is_mirrored and is_reflection {
    card.matches(dish, cell) == card.matches(other, twin)
  }
}

// The position in the stack of the one card that a cell obeys.
pub fn first_match(cards: [Card], dish: Dish, square: Square) -> Size? {
  claim (result is none) == (every card in cards { not card.matches(dish, square) })
  claim if result is some(first) {
    first < cards.size
      and cards[first].matches(dish, square)
      and every earlier in 0..first { not cards[earlier].matches(dish, square) }
  }

  if dish.at(square) is none { return none }
  cards.find_where(card => card.matches(dish, square))
}

// A card whose picture is exactly what a cell sees, and which has no daughters yet.
pub fn portrait(dish: Dish, square: Square) -> Card? {
  claim (result is none) == (dish.at(square) is none)
  claim if result is some(card) { depicts(card, dish, square, false) }

  var picture = [Wanted.empty; 8]
  for direction in Direction.all {
    if dish.at(square.toward(direction)) is some(color) {
      picture[Int(direction)] = :colored(color)
    }
  }

  Card { color: try dish.at(square), picture, action: :divide([none; 8]) }
}
