// Why a cell does or doesn't send a daughter that one of its color's cards draws.
import ./card { Card, Difference, first_match }
import ./dish { Color, Dish, Square }

// A card that might have the cell at `parent` send a daughter to `square`. With no `color`, any
// daughter will do.
pub data Chance { card: Size, parent: Square, square: Square, color: Color? = none }

// How a card's picture fails when it's held one way up.
pub data Mismatch { is_flipped: Bool, differences: List<Difference> }

// A mirrored card can fail twice, or send two colors, once for each way up.
pub type Reason = mismatched(List<Mismatch>) | overruled(card: Size) | sent(List<Color>)

// The ways up that the card would send this daughter, where true is upside down.
pub fn Chance.ways_up(self, cards: [Card]) -> List<Bool> {
  [false, true].filter(is_flipped => {
    drawn = cards[@card].drawn_in(@parent, @square, is_flipped)
    drawn is not none and (@color is none or drawn == @color)
  })
}

pub fn Chance.reason(self, cards: [Card], dish: Dish) -> Reason {
  require @card < cards.size and dish.at(@parent) == cards[@card].color
  require not @ways_up(cards).is_empty()

  card = cards[@card]
  ways = @ways_up(cards)
  fitting = ways.filter(is_flipped => card.fits(dish, @parent, is_flipped))
  if fitting.is_empty() {
    return :mismatched(ways.map(is_flipped => {
      Mismatch { is_flipped, differences: card.differences(dish, @parent, is_flipped) }
    }))
  }

  obeyed = first_match(cards, dish, @parent) else panic("this card matches")
  if obeyed != @card { return :overruled(obeyed) }
  :sent(Color.all.filter(color => {
    fitting.any(is_flipped => card.drawn_in(@parent, @square, is_flipped) == color)
  }))
}
