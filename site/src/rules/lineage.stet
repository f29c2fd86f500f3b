// Traces a square back to the first cell, to show which cards made it what it is.
import ./card { Card, first_match }
import ./dish { Color, Dish, Square }
import ./film { Film, one_step_apart }
import ./growth { Birth, births_in, fate, winner }

// Cards are given by their positions in the stack. A birth's `seconders` are the other cards that
// sent the same color.
pub type Cause =
  | first_cell
  | born(birth: Birth, beaten: List<Birth>, seconders: List<Size>)
  | turned(card: Size, color: Color)
  | died(card: Size)
  | cut_off

// The cards that led to this change. A beaten rival isn't one of them.
pub fn Cause.cards(self) -> List<Size> {
  match self {
    :born(birth, _, seconders) => [birth.card] + seconders
    :turned(card, _) | :died(card) => [card]
    :first_cell | :cut_off => []
  }
}

spec fn is_seconder(births: [Birth], best: Birth, card: Size) -> Bool {
  card != best.card and any birth in births { birth.card == card and birth.color == best.color }
}

// These are all the other cards that sent the winner's color, once each and in stack order.
spec fn are_seconders(births: [Birth], best: Birth, seconders: [Size]) -> Bool {
  (every i in 1..seconders.size { seconders[i - 1] < seconders[i] })
    and every card: Size { seconders.has(card) == is_seconder(births, best, card) }
}

// The cards that this cause names are the ones that change the square in the next generation.
spec fn is_cause(cards: [Card], dish: Dish, square: Square, cause: Cause) -> Bool {
  dish.has(square) and match cause {
    :born(birth, beaten, seconders) => {
      births = births_in(cards, dish, square)
      dish.at(square) is none
        and winner(births) == birth
        and are_seconders(births, birth, seconders)
        and every rival: Birth {
          beaten.has(rival) == (births.has(rival) and rival.color != birth.color)
        }
    }
    :turned(card, color) =>
      first_match(cards, dish, square) == card and cards[card].action == :become(color)
    :died(card) => first_match(cards, dish, square) == card and cards[card].action == :die
    :first_cell | :cut_off => false
  }
}

// Why a square will be different in the next generation, if it will be.
pub fn coming_change(cards: [Card], dish: Dish, square: Square) -> Cause? {
  require dish.has(square)
  claim (result is none) == (fate(cards, dish, square) == dish.at(square))
  claim if result is some(cause) { is_cause(cards, dish, square, cause) }
  claim match result {
    some(:born(birth, _, _)) => fate(cards, dish, square) == birth.color
      and first_match(cards, dish, birth.parent) == birth.card
    some(:turned(card, color)) =>
      fate(cards, dish, square) == color and first_match(cards, dish, square) == card
    some(:died(card)) =>
      fate(cards, dish, square) is none and first_match(cards, dish, square) == card
    else => result is none
  }

  // No card that sent a daughter here goes unnamed, and no other card is named.
  claim if result is some(:born(birth, beaten, seconders)) {
    every card: Size {
      (card == birth.card or seconders.has(card) or any rival in beaten { rival.card == card })
        == (any sent in births_in(cards, dish, square) { sent.card == card })
    }
  }

  if dish.at(square) is none {
    births = births_in(cards, dish, square)
    best = try winner(births)
    beaten = births.filter(rival => rival.color != best.color)
    return :born(best, beaten, seconders_of(best, births, cards.size))
  }

  obeyed = try first_match(cards, dish, square)
  match cards[obeyed].action {
    :become(color) if dish.at(square) != color => :turned(obeyed, color)
    :die => :died(obeyed)
    else => none
  }
}

fn seconders_of(best: Birth, births: [Birth], card_count: Size) -> List<Size> {
  proved require every birth in births { birth.card < card_count }
  claim are_seconders(births, best, result)

  var seconders = List<Size>()
  for card in 0..card_count {
    invariant every other: Size {
      seconders.has(other) == (other < card and is_seconder(births, best, other))
    }

    if card != best.card and births.any(birth => birth.card == card and birth.color == best.color) {
      seconders.push(card)
    }
  }

  seconders
}

// `position` is the first frame that shows the change.
pub data Event { key position: Size, square: Square, cause: Cause }

// What a square holds once this has happened to it.
spec fn left_by(cause: Cause) -> Color? {
  match cause {
    :born(birth, _, _) => birth.color
    :turned(_, color) => color
    else => none
  }
}

// The film shows this very change, and the scissors or the cards that it names made it.
spec fn did_happen(film: Film, event: Event) -> Bool {
  frame = film.frames.get(event.position) else return false
  now = frame.dish.at(event.square)
  if event.position == 0 { return event.cause == :first_cell and now is not none }
  before = film.frames[event.position - 1].dish
  now != before.at(event.square)
    and now == left_by(event.cause)
    and if frame.generation == 0 {
      event.cause == :cut_off
        and film.trial.cuts.get(frame.stage - 1) is some(cut)
        and cut.squares.has(event.square)
    } else {
      is_cause(film.trial.cards, before, event.square, event.cause)
    }
}

// Where the story was just before an event: a birth leads back to its parent.
spec fn source(event: Event) -> Square {
  if event.cause is :born(birth, _, _) { birth.parent } else { event.square }
}

// The event is in this square, and nothing else happened there from then until `position`.
spec fn is_latest(film: Film, event: Event, square: Square, position: Int) -> Bool {
  event.square == square
    and event.position <= position < film.frames.size
    and every later in event.position..=position {
      film.frames[later].dish.at(square) == film.frames[position].dish.at(square)
    }
}

// All that has happened to a square's cell and to its ancestors, from the frame at `latest` back.
pub fn lineage(film: Film, latest: Size, square: Square) -> List<Event> {
  require latest < film.frames.size
  claim never panics
  claim terminates

  // It's all true.
  claim every event in result { did_happen(film, event) }
  claim every event in result { event.position <= latest }

  // It leaves nothing out, in the square itself or in any ancestor up to its daughter's birth.
  claim result.is_empty()
    == (every position in 0..=latest { film.frames[position].dish.at(square) is none })
  claim if result.first() is some(event) { is_latest(film, event, square, latest) }
  claim every i in 1..result.size {
    is_latest(film, result[i], source(result[i - 1]), result[i - 1].position - 1)
  }

  // It goes all the way back, whatever cuts lie between.
  claim if result.last() is some(event) {
    event.cause == :first_cell and film.trial.silhouette.start.at(event.square) is not none
  }

  frames = film.frames
  var events = List<Event>(), here = square
  for position in reverse 1..latest + 1 {
    invariant if events.first() is some(event) { is_latest(film, event, square, latest) }
    invariant every i in 1..events.size {
      is_latest(film, events[i], source(events[i - 1]), events[i - 1].position - 1)
    }

    // The line that's being followed is alive in `here`, and has been still since the last event.
    invariant if events.last() is some(event) {
      here == source(event)
        and position <= event.position <= latest
        and frames[position - 1].dish.at(here) is not none
    } else {
      here == square
    }

    invariant every later in position - 1..(events.last()?.position else latest + 1) {
      frames[later].dish.at(here) == frames[position - 1].dish.at(here)
    }

    if frames[position].dish.at(here) == frames[position - 1].dish.at(here) { continue }
    event = explain_change(film, position, here)
    if event.cause is :born(birth, _, _) { here = birth.parent }
    events.push(event)
  }

  if frames[0].dish.at(here) is not none {
    events.push(Event { position: 0, square: here, cause: :first_cell })
  }

  events
}

fn explain_change(film: Film, position: Size, square: Square) -> Event {
  proved require 1 <= position < film.frames.size
  proved require film.frames[position].dish.at(square) != film.frames[position - 1].dish.at(square)
  claim never panics
  claim result.position == position and result.square == square and did_happen(film, result)
  claim film.frames[position - 1].dish.at(source(result)) is not none

  proof one_step_apart(film, position)
  if film.frames[position].is_fresh_wound() { return Event { position, square, cause: :cut_off } }
  before = film.frames[position - 1].dish
  Event { position, square, cause: coming_change(film.trial.cards, before, square) else never }
}
