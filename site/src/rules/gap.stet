// Why nothing has grown in an empty square.
import ./card { Card }
import ./dish { Color, Direction, Dish, Square, are_neighbors }
import ./film { Film, dish_keeps_its_squares }
import ./growth { births_in }
import ./lineage { Event, lineage }
import ./reason { Chance, Reason, is_reason, would_send }

pub data Lead { chance: Chance, reason: Reason }

// The card that gave a cell its present color.
pub data Coloring { card: Size, color: Color, is_from_birth: Bool }

// The first two have a stump, which is their chance's parent. A recolored stump isn't the color of
// that chance's card.
pub type Gap =
  | recolored(chance: Chance, coloring: Coloring)
  | stump(Lead)
  | neighbors(List<Lead>)
  | no_card(colors: List<Color>)
  | alone

pub fn Gap.stump_square(self) -> Square? {
  match self {
    :recolored(chance, _) => chance.parent
    :stump(lead) => lead.chance.parent
    :neighbors(_) | :no_card(_) | :alone => none
  }
}

pub fn Gap.names(self, card: Size) -> Bool {
  match self {
    :recolored(chance, coloring) => card == chance.card or card == coloring.card
    :stump(lead) => lead.names(card)
    :neighbors(leads) => leads.any(lead => lead.names(card))
    :no_card(_) | :alone => false
  }
}

fn Lead.names(self, card: Size) -> Bool { card == @chance.card or @reason == :overruled(card) }

spec fn has_living_parent(event: Event, dish: Dish) -> Bool {
  event.cause is :born(birth, _, _) and dish.at(birth.parent) is not none
}

// This chance would repeat the latest birth whose parent's square holds a living cell.
spec fn is_stump(events: [Event], dish: Dish, chance: Chance) -> Bool {
  any i in 0..events.size {
    events[i].cause is :born(birth, _, _)
      and (chance.card, chance.parent, chance.square)
        == (birth.card, birth.parent, events[i].square)
      and chance.color == birth.color
      and has_living_parent(events[i], dish)
      and every later in 0..i { not has_living_parent(events[later], dish) }
  }
}

// The coloring is the latest event in a cell's trace.
spec fn is_coloring(events: [Event], coloring: Coloring) -> Bool {
  match events.first()?.cause {
    some(:born(birth, _, _)) =>
      coloring.is_from_birth and coloring.card == birth.card and coloring.color == birth.color
    some(:turned(card, color)) =>
      not coloring.is_from_birth and coloring.card == card and coloring.color == color
    else => false
  }
}

// The parent has the card's color, and the card draws some daughter in this square.
spec fn is_candidate(cards: [Card], dish: Dish, square: Square, chance: Chance) -> Bool {
  chance.square == square
    and chance.color is none
    and (would_send(cards, chance, false) or would_send(cards, chance, true))
    and dish.at(chance.parent) == cards[chance.card].color
}

spec fn is_lead(cards: [Card], dish: Dish, square: Square, lead: Lead) -> Bool {
  is_candidate(cards, dish, square, lead.chance)
    and is_reason(cards, dish, lead.chance, lead.reason)
}

spec fn are_leads(cards: [Card], dish: Dish, square: Square, leads: [Lead]) -> Bool {
  (every lead in leads { is_lead(cards, dish, square, lead) }) and every chance: Chance {
    if is_candidate(cards, dish, square, chance) {
      any lead in leads { lead.chance == chance }
    }
  }
}

spec fn is_told_by_neighbors(cards: [Card], dish: Dish, square: Square, gap: Gap) -> Bool {
  match gap {
    :neighbors(leads) => not leads.is_empty() and are_leads(cards, dish, square, leads)
    :no_card(colors) => not colors.is_empty()
      and (every chance: Chance { not is_candidate(cards, dish, square, chance) })
      and every color: Color {
        colors.has(color)
          == (any other: Square { are_neighbors(square, other) and dish.at(other) == color })
      }
    :alone => every other: Square {
      if are_neighbors(square, other) { dish.at(other) is none }
    }
    :recolored(_, _) | :stump(_) => false
  }
}

pub fn explain_gap(film: Film, position: Size, square: Square) -> Gap {
  require position < film.frames.size and film.frames[position].dish.has(square)
  claim never panics
  spec stack = film.trial.cards
  spec shown = film.frames[position].dish
  spec events = lineage(film, position, square)
  claim match result {
    :recolored(chance, coloring) => is_stump(events, shown, chance)
      and shown.at(chance.parent) == coloring.color
      and coloring.color != stack[chance.card].color
      and is_coloring(lineage(film, position, chance.parent), coloring)
    :stump(lead) =>
      is_stump(events, shown, lead.chance) and is_reason(stack, shown, lead.chance, lead.reason)
    else => is_told_by_neighbors(stack, shown, square, result)
      and every event in events { not has_living_parent(event, shown) }
  }

  // The stump's daughter has room to be born, so a full square is never the real reason.
  claim if shown.at(square) is none and result is :stump(lead) {
    shown.at(lead.chance.square) is none
  }

  // Nobody is told that no card reaches a square while a daughter is on its way there.
  claim if result is :no_card(_) | :alone { births_in(stack, shown, square).is_empty() }

  (cards, dish) = (film.trial.cards, film.frames[position].dish)
  prove if births_in(cards, dish, square).first() is some(birth) {
    is_candidate(cards, dish, square, Chance { card: birth.card, parent: birth.parent, square })
  }

  chance = find_stump(film, position, square) else return ask_neighbors(cards, dish, square)
  if dish.at(chance.parent) != cards[chance.card].color {
    return :recolored(chance, coloring_of(film, position, chance.parent))
  }

  :stump(Lead { chance, reason: chance.reason(cards, dish) })
}

// The latest birth in a trace whose parent's square holds a living cell.
fn find_stump(film: Film, position: Size, square: Square) -> Chance? {
  proved require position < film.frames.size
  spec cards = film.trial.cards
  spec shown = film.frames[position].dish
  spec events = lineage(film, position, square)
  claim never panics
  claim (result is none) == (every event in events { not has_living_parent(event, shown) })
  claim if result is some(chance) {
    is_stump(events, shown, chance)
      and (would_send(cards, chance, false) or would_send(cards, chance, true))
      and shown.has(chance.square)
      and (shown.at(chance.square) is none or shown.at(square) is not none)
      and any earlier in 0..position {
        film.frames[earlier].dish.at(chance.parent) == cards[chance.card].color
      }
  }

  dish = film.frames[position].dish
  for i, event in lineage(film, position, square) {
    invariant if i < events.size and dish.at(square) is none { dish.at(events[i].square) is none }

    if event.cause is :born(birth, _, _) and dish.at(birth.parent) is not none {
      // The card did once send this daughter, so it draws it, and the parent had its color then.
      spec before = film.frames[event.position - 1].dish
      prove births_in(cards, before, event.square).has(birth)
      prove before.at(birth.parent) == cards[birth.card].color
      proof dish_keeps_its_squares(film, event.position - 1, event.square)
      proof dish_keeps_its_squares(film, position, event.square)
      return Chance {
        card: birth.card,
        parent: birth.parent,
        square: event.square,
        color: birth.color,
      }
    }
  }

  none
}

fn coloring_of(film: Film, position: Size, cell: Square) -> Coloring {
  proved require position < film.frames.size
  spec present = film.frames[position].dish.at(cell)
  proved require present is not none
  proved require any earlier in 0..position { film.frames[earlier].dish.at(cell) != present }
  claim never panics
  claim present == result.color and is_coloring(lineage(film, position, cell), result)

  match lineage(film, position, cell)[0].cause {
    :born(birth, _, _) => Coloring { card: birth.card, color: birth.color, is_from_birth: true }
    :turned(card, color) => Coloring { card, color, is_from_birth: false }
    else => panic("this square once had a cell of another color")
  }
}

fn ask_neighbors(cards: [Card], dish: Dish, square: Square) -> Gap {
  proved require dish.has(square)
  claim never panics
  claim is_told_by_neighbors(cards, dish, square, result)

  neighbors = Direction.all.map(direction => square.toward(direction))
  leads = neighbors.flat_map(parent => leads_from(cards, dish, parent, square))
  if not leads.is_empty() { return :neighbors(leads) }
  colors = Color.all.filter(color => neighbors.any(neighbor => dish.at(neighbor) == color))
  if colors.is_empty() { :alone } else { :no_card(colors) }
}

fn leads_from(cards: [Card], dish: Dish, parent: Square, square: Square) -> List<Lead> {
  proved require dish.has(square)
  claim never panics
  claim every lead in result {
    lead.chance.parent == parent and is_lead(cards, dish, square, lead)
  }

  claim every chance: Chance {
    if chance.parent == parent and is_candidate(cards, dish, square, chance) {
      any lead in result { lead.chance == chance }
    }
  }

  claim every i in 1..result.size { result[i - 1].chance.card < result[i].chance.card }

  var leads = List<Lead>()
  for card in 0..cards.size {
    chance = Chance { card, parent, square }
    if dish.at(parent) == cards[card].color and not chance.ways_up(cards).is_empty() {
      leads.push(Lead { chance, reason: chance.reason(cards, dish) })
    }
  }

  leads
}
