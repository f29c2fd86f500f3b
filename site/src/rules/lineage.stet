// Traces a square back to the first cell, to show which cards made it what it is.
import ./card { Card, first_match }
import ./dish { Color, Direction, Dish, Square }
import ./film { Frame }
import ./growth { Birth, births_in, fate, winner }

// Cards are given by their positions in the stack.
pub type Cause =
  | first_cell
  | born(birth: Birth, beaten: List<Birth>)
  | turned(card: Size, color: Color)
  | died(card: Size)
  | cut_off

pub fn Cause.card(self) -> Size? {
  match self {
    :born(birth, _) => birth.card
    :turned(card, _) | :died(card) => card
    :first_cell | :cut_off => none
  }
}

// Why a square will be different in the next generation, if it will be.
pub fn coming_change(cards: [Card], dish: Dish, square: Square) -> Cause? {
  claim (result is none) == (fate(cards, dish, square) == dish.at(square))
  claim match result {
    some(:born(birth, _)) => fate(cards, dish, square) == birth.color
      and first_match(cards, dish, birth.parent) == birth.card
    some(:turned(card, color)) =>
      fate(cards, dish, square) == color and first_match(cards, dish, square) == card
    some(:died(card)) =>
      fate(cards, dish, square) is none and first_match(cards, dish, square) == card
    else => result is none
  }

  if dish.at(square) is none {
    births = births_in(cards, dish, square)
    best = try winner(births)
    return :born(best, births.filter(rival => rival.color != best.color))
  }

  obeyed = try first_match(cards, dish, square)
  match cards[obeyed].action {
    :become(color) if dish.at(square) != color => :turned(obeyed, color)
    :die => :died(obeyed)
    else => none
  }
}

// `position` is the first frame that shows the change.
pub data Event { key position: Int, square: Square, cause: Cause }

// All that has happened to a square's cell and to its ancestors, with the latest first.
pub fn lineage(cards: [Card], frames: [Frame], square: Square) -> List<Event> {
  var events = List<Event>(), here = square
  for position in reverse 1..frames.size {
    before = frames[position - 1].dish
    if frames[position].dish.at(here) == before.at(here) { continue }
    cause = if frames[position].is_fresh_wound() {
      Cause.cut_off
    } else {
      coming_change(cards, before, here) else panic("these frames came from other cards")
    }

    events.push(Event { position, square: here, cause })
    if cause is :born(birth, _) { here = birth.parent }
  }

  if frames[0].dish.at(here) is not none {
    events.push(Event { position: 0, square: here, cause: :first_cell })
  }

  events
}

pub fn Cause.words(self) -> Text {
  match self {
    :first_cell => "The first cell"
    :born(birth, beaten) => {
      rivals = Set.of(beaten.map(rival => "card {rival.card + 1}'s {rival.color.name}"))
      contest = if beaten.is_empty() { "" } else { ", beating {rivals.keys().join(" and ")}" }
      "Born {birth.color.name} by card {birth.card + 1}{contest}"
    }
    :turned(card, color) => "Turned {color.name} by card {card + 1}"
    :died(card) => "Killed by card {card + 1}"
    :cut_off => "Snipped off"
  }
}

// What the cards are doing about a square now.
pub fn outlook(cards: [Card], dish: Dish, square: Square) -> Text {
  if coming_change(cards, dish, square) is some(cause) {
    return "Next: {cause.words().lower_ascii()}."
  }

  if dish.at(square) is not none {
    obeyed = first_match(cards, dish, square) else return "No card matches it, so it rests."
    return "It now obeys card {obeyed + 1}."
  }

  neighbors = Direction.all.map(direction => square.toward(direction))
  if neighbors.all(neighbor => dish.at(neighbor) is none) { return "No cell is next to it." }
  in_use = Set.of(neighbors.filter_map(neighbor => first_match(cards, dish, neighbor)).sorted())
  if in_use.is_empty() { return "No card matches the cells next to it." }
  names = in_use.keys().map(card => "card {card + 1}").join(" and ")
  "The cells next to it obey {names}, and send no daughter here."
}
