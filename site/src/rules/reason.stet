// Why a cell does or doesn't send a daughter that one of its color's cards draws.
import ./card { Card, Difference, daughter_in, depicts, drawing_over, first_match, is_difference }
import ./dish { Color, Dish, Square }
import ./growth { Birth, births_in }

// A card that might have the cell at `parent` send a daughter to `square`. With no `color`, any
// daughter will do.
pub data Chance { card: Size, parent: Square, square: Square, color: Color? = none }

// How a card's picture fails when it's held one way up.
pub data Mismatch { is_flipped: Bool, differences: List<Difference> }

// A mirrored card can fail twice, or send two colors, once for each way up.
pub type Reason = mismatched(List<Mismatch>) | overruled(card: Size) | sent(List<Color>)

// Held this way up, the card draws the daughter that's asked about.
pub spec fn would_send(cards: [Card], chance: Chance, is_flipped: Bool) -> Bool {
  cards.get(chance.card) is some(card)
    and drawing_over(card, chance.parent, chance.square, is_flipped) is some(color)
    and (chance.color is none or chance.color == color)
}

spec fn is_mismatch(card: Card, dish: Dish, cell: Square, mismatch: Mismatch) -> Bool {
  not depicts(card, dish, cell, mismatch.is_flipped) and every difference: Difference {
    mismatch.differences.has(difference)
      == is_difference(card, dish, cell, mismatch.is_flipped, difference)
  }
}

// This reason is true of the dish, and none that comes before it is.
pub spec fn is_reason(cards: [Card], dish: Dish, chance: Chance, reason: Reason) -> Bool {
  card = cards.get(chance.card) else return false
  cell = chance.parent
  is_matched = any is_flipped: Bool {
    would_send(cards, chance, is_flipped) and depicts(card, dish, cell, is_flipped)
  }

  dish.at(cell) == card.color and match reason {
    :mismatched(mismatches) => not mismatches.is_empty()
      and (every mismatch in mismatches { is_mismatch(card, dish, cell, mismatch) })
      and every is_flipped: Bool {
        would_send(cards, chance, is_flipped)
          == (any mismatch in mismatches { mismatch.is_flipped == is_flipped })
      }
    :overruled(obeyed) =>
      is_matched and obeyed < chance.card and first_match(cards, dish, cell) == obeyed
    :sent(colors) => is_matched
      and first_match(cards, dish, cell) == chance.card
      and every color: Color {
        colors.has(color)
          == ((chance.color is none or chance.color == color) and any is_flipped: Bool {
            daughter_in(card, dish, cell, chance.square, is_flipped) == color
          })
      }
  }
}

// The ways up that the card would send this daughter, where true is upside down.
pub fn Chance.ways_up(self, cards: [Card]) -> List<Bool> {
  require @card < cards.size
  claim every is_flipped: Bool {
    result.has(is_flipped) == would_send(cards, self, is_flipped)
  }

  [false, true].filter(is_flipped => {
    drawn = cards[@card].drawn_in(@parent, @square, is_flipped)
    drawn is not none and (@color is none or drawn == @color)
  })
}

pub fn Chance.reason(self, cards: [Card], dish: Dish) -> Reason {
  require @card < cards.size and dish.at(@parent) == cards[@card].color
  require dish.has(@square) and not @ways_up(cards).is_empty()
  claim never panics
  claim is_reason(cards, dish, self, result)

  // A player is never sent to mend a card that's working, or promised a daughter that isn't coming.
  claim (result is :sent(_)) == (any birth in births_in(cards, dish, @square) {
    birth.parent == @parent and birth.card == @card and (@color is none or @color == birth.color)
  })

  card = cards[@card]
  ways = @ways_up(cards)
  fitting = ways.filter(is_flipped => card.fits(dish, @parent, is_flipped))
  if fitting.is_empty() {
    return :mismatched(ways.map(is_flipped => {
      Mismatch { is_flipped, differences: card.differences(dish, @parent, is_flipped) }
    }))
  }

  prove depicts(card, dish, @parent, fitting[0]) and card.matches(dish, @parent)
  obeyed = first_match(cards, dish, @parent) else panic("this card matches")
  if obeyed != @card { return :overruled(obeyed) }
  prove daughter_in(card, dish, @parent, @square, fitting[0]) is some(color)
    and births_in(cards, dish, @square).has(Birth { parent: @parent, card: @card, color })
  :sent(Color.all.filter(color => {
    fitting.any(is_flipped => card.drawn_in(@parent, @square, is_flipped) == color)
  }))
}
