// A card tells the cells of one color what to do when their neighbors match its picture.
import json { Json }
import ./dish { Color, Direction, Dish, Square }

// What a picture asks of one neighbor.
pub type Wanted = anything | empty | alive | colored(Color)

// Both of these have an entry for each Direction.
pub type Picture = [Wanted; 8]
pub type Daughters = [Color?; 8]

pub type Action = divide(Daughters) | become(Color) | die

// A mirrored card also applies upside down, with its picture and its daughters flipped together.
pub data Card { color: Color, picture: Picture, action: Action, is_mirrored: Bool = false }

Wanted is Json
Action is Json
Card is Json

fn Wanted.accepts(self, neighbor: Color?) -> Bool {
  match self {
    :anything => true
    :empty => neighbor is none
    :alive => neighbor is not none
    :colored(color) => neighbor == color
  }
}

// The entry of a picture that lies in this direction, when the card is held that way up.
fn entry(direction: Direction, is_flipped: Bool) -> Int {
  Int(if is_flipped { direction.flipped() } else { direction })
}

fn Card.fits(self, dish: Dish, square: Square, is_flipped: Bool) -> Bool {
  if dish.at(square) != @color or (is_flipped and not @is_mirrored) { return false }
  Direction.all.all(direction => {
    @picture[entry(direction, is_flipped)].accepts(dish.at(square.toward(direction)))
  })
}

pub fn Card.matches(self, dish: Dish, square: Square) -> Bool {
  claim if result { dish.at(square) == @color }

  @fits(dish, square, false) or @fits(dish, square, true)
}

// The daughter that this card, held one way up, has the cell at `parent` send in a direction.
pub fn Card.daughter(
  self,
  dish: Dish,
  parent: Square,
  direction: Direction,
  is_flipped: Bool,
) -> Color? {
  :divide(daughters) = @action else return none
  if @fits(dish, parent, is_flipped) { daughters[entry(direction, is_flipped)] } else { none }
}

// The position in the stack of the one card that a cell obeys.
pub fn first_match(cards: [Card], dish: Dish, square: Square) -> Size? {
  claim (result is none) == (every card in cards { not card.matches(dish, square) })
  claim if result is some(first) {
    first < cards.size
      and cards[first].matches(dish, square)
      and every earlier in 0..first { not cards[earlier].matches(dish, square) }
  }

  if dish.at(square) is none { return none }
  cards.find_where(card => card.matches(dish, square))
}

// A card whose picture is exactly what a cell sees, and which has no daughters yet.
pub fn portrait(dish: Dish, square: Square) -> Card? {
  var picture = [Wanted.empty; 8]
  for direction in Direction.all {
    if dish.at(square.toward(direction)) is some(color) {
      picture[Int(direction)] = :colored(color)
    }
  }

  Card { color: try dish.at(square), picture, action: :divide([none; 8]) }
}
