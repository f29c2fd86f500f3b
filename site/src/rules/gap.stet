// Why nothing has grown in an empty square.
import ./card { Card }
import ./dish { Color, Direction, Dish, Square }
import ./film { Film }
import ./lineage { Event, lineage }
import ./reason { Chance, Reason }

pub data Lead { chance: Chance, reason: Reason }

// The card that gave a cell its present color.
pub data Coloring { card: Size, color: Color, is_from_birth: Bool }

// The first two have a stump, which is their chance's parent. A recolored stump isn't the color of
// that chance's card.
pub type Gap =
  | recolored(chance: Chance, coloring: Coloring)
  | stump(Lead)
  | neighbors(List<Lead>)
  | no_card(colors: List<Color>)
  | alone

pub fn Gap.stump_square(self) -> Square? {
  match self {
    :recolored(chance, _) => chance.parent
    :stump(lead) => lead.chance.parent
    :neighbors(_) | :no_card(_) | :alone => none
  }
}

pub fn Gap.names(self, card: Size) -> Bool {
  match self {
    :recolored(chance, coloring) => card == chance.card or card == coloring.card
    :stump(lead) => lead.names(card)
    :neighbors(leads) => leads.any(lead => lead.names(card))
    :no_card(_) | :alone => false
  }
}

fn Lead.names(self, card: Size) -> Bool { card == @chance.card or @reason == :overruled(card) }

pub fn explain_gap(film: Film, position: Size, square: Square) -> Gap {
  require position < film.frames.size

  (cards, dish) = (film.trial.cards, film.frames[position].dish)
  chance =
    find_stump(lineage(film, position, square), dish) else return ask_neighbors(cards, dish, square)
  if dish.at(chance.parent) != cards[chance.card].color {
    return :recolored(chance, coloring_of(film, position, chance.parent))
  }

  :stump(Lead { chance, reason: chance.reason(cards, dish) })
}

// The latest birth in a trace whose parent's square holds a living cell.
fn find_stump(events: [Event], dish: Dish) -> Chance? {
  for event in events {
    if event.cause is :born(birth, _, _) and dish.at(birth.parent) is not none {
      return Chance {
        card: birth.card,
        parent: birth.parent,
        square: event.square,
        color: birth.color,
      }
    }
  }

  none
}

fn coloring_of(film: Film, position: Size, cell: Square) -> Coloring {
  match lineage(film, position, cell)[0].cause {
    :born(birth, _, _) => Coloring { card: birth.card, color: birth.color, is_from_birth: true }
    :turned(card, color) => Coloring { card, color, is_from_birth: false }
    else => panic("this square once had a cell of another color")
  }
}

fn ask_neighbors(cards: [Card], dish: Dish, square: Square) -> Gap {
  neighbors = Direction.all.map(direction => square.toward(direction))
  leads = neighbors.flat_map(parent => leads_from(cards, dish, parent, square))
  if not leads.is_empty() { return :neighbors(leads) }
  colors = Color.all.filter(color => neighbors.any(neighbor => dish.at(neighbor) == color))
  if colors.is_empty() { :alone } else { :no_card(colors) }
}

fn leads_from(cards: [Card], dish: Dish, parent: Square, square: Square) -> List<Lead> {
  var leads = List<Lead>()
  for card in 0..cards.size {
    chance = Chance { card, parent, square }
    if dish.at(parent) == cards[card].color and not chance.ways_up(cards).is_empty() {
      leads.push(Lead { chance, reason: chance.reason(cards, dish) })
    }
  }

  leads
}
