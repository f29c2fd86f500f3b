// What the page says about a square: what it is, how it came to be, and why a cell is missing.
import ./card { Card, Difference, Wanted }
import ./dish { Color, Square }
import ./gap { Coloring, Gap, Lead }
import ./lineage { Cause }
import ./marks { Mark }
import ./outlook { Outlook }
import ./reason { Chance, Mismatch }

const no_neighbors = "No cell is next to it."

pub fn heading(mark: Mark?, color: Color?) -> Text {
  match (mark, color) {
    (some(:missing), _) => "A cell is missing here"
    (some(:extra), _) => "This cell is outside the shape"
    (some(:restless), _) => "This square won't hold still"
    (some(:contested), _) => "Births are competing here"
    (none, some(shown)) => "A {shown.name} cell"
    (none, none) => "An empty square"
  }
}

pub fn cause_words(cause: Cause) -> Text {
  match cause {
    :first_cell => "The first cell"
    :born(birth, beaten, seconders) => {
      rivals = Set.of(beaten.map(rival => "card {rival.card + 1}'s {rival.color.name}"))
      contest = if beaten.is_empty() { "" } else { ", beating {rivals.keys().join(" and ")}" }
      others = card_names(seconders)
      support = if seconders.is_empty() { "" } else { "; {others} sent {birth.color.name} too" }
      "Born {birth.color.name} by card {birth.card + 1}{contest}{support}"
    }
    :turned(card, color) => "Turned {color.name} by card {card + 1}"
    :died(card) => "Killed by card {card + 1}"
    :cut_off => "Snipped off"
  }
}

pub fn outlook_words(outlook: Outlook) -> Text {
  match outlook {
    :changes(cause) => "Next: {cause_words(cause).lower_ascii()}."
    :obeys(card) => "It now obeys card {card + 1}."
    :rests => "No card matches it, so it rests."
    :alone => no_neighbors
    :neighbors_rest => "No card matches the cells next to it."
    :neighbors_obey(cards) =>
      "The cells next to it obey {card_names(cards)}, and send no daughter here."
  }
}

// There's a paragraph for the stump, or one for each card of each neighbor.
pub fn explanation(gap: Gap, cards: [Card], square: Square) -> List<Text> {
  match gap {
    :recolored(chance, coloring) => {
      need = "Card {chance.card + 1} needs the stump to be {cards[chance.card].color.name}"
      ["{introduce_stump(chance, square)} {need}, but {coloring_words(coloring)}."]
    }
    :stump(lead) => ["{introduce_stump(lead.chance, square)} {reason_words(lead, cards, square)}"]
    :neighbors(leads) => leads.map(
      lead => "{introduce_neighbor(lead.chance, cards)} {reason_words(lead, cards, square)}"
    )
    :no_card([color]) => [
      "Only {color.name} lives next to this square, and no card for that color sends a daughter here.",
    ]
    :no_card(colors) => [
      "Its neighbors are {color_names(colors)}, and no card for those colors sends a daughter here.",
    ]
    :alone => [no_neighbors]
  }
}

fn introduce_stump(chance: Chance, square: Square) -> Text {
  daughter = if chance.square == square {
    "the cell that was here"
  } else {
    "a cell {side(chance.parent, chance.square)} it, which led here"
  }

  "The stump is ringed, at column {chance.parent.x + 1}, row {chance.parent.y + 1}. "
    + "From there, card {chance.card + 1} grew {daughter}."
}

fn introduce_neighbor(chance: Chance, cards: [Card]) -> Text {
  "Card {chance.card + 1} draws a daughter here from the {cards[chance.card].color.name} cell "
    + "{side(chance.square, chance.parent)} this square."
}

fn coloring_words(coloring: Coloring) -> Text {
  if coloring.is_from_birth {
    "it's a newer cell, born {coloring.color.name} by card {coloring.card + 1}"
  } else {
    "card {coloring.card + 1} turned it {coloring.color.name}"
  }
}

fn reason_words(lead: Lead, cards: [Card], square: Square) -> Text {
  number = lead.chance.card + 1
  match lead.reason {
    :mismatched(mismatches) =>
      mismatches.map(mismatch => mismatch_words(mismatch, lead.chance, cards)).join(" ")
    :overruled(obeyed) =>
      "Card {number} matches, but the cell obeys card {obeyed + 1}, which is nearer the top."
    :sent(colors) => {
      daughters = colors.map(color => "a {color.name} daughter").join(" and ")
      place = if lead.chance.square == square { "here" } else { "that way" }
      "Nothing stops it: card {number} sends {daughters} {place} in the next generation."
    }
  }
}

fn mismatch_words(mismatch: Mismatch, chance: Chance, cards: [Card]) -> Text {
  opening = match (cards[chance.card].is_mirrored, mismatch.is_flipped) {
    (false, _) => "Card"
    (true, false) => "Right way up, card"
    (true, true) => "Upside down, card"
  }

  wishes = mismatch.differences.map(difference => difference_words(difference, chance.parent))
  "{opening} {chance.card + 1} wants {wishes.join(" It also wants ")}"
}

fn difference_words(difference: Difference, cell: Square) -> Text {
  "the square {side(cell, difference.neighbor)} the cell to be {wish(difference.wanted)}, "
    + "but finds it {difference.found?.name else "empty"}."
}

fn wish(wanted: Wanted) -> Text {
  match wanted {
    :anything => "anything"
    :empty => "empty"
    :alive => "alive"
    :colored(color) => color.name
  }
}

fn side(cell: Square, neighbor: Square) -> Text {
  match cell.direction_to(neighbor) else panic("they're neighbors") {
    :up => "above"
    :down => "below"
    direction => "to the {direction.label} of"
  }
}

fn card_names(cards: [Size]) -> Text { cards.map(card => "card {card + 1}").join(" and ") }

fn color_names(colors: [Color]) -> Text {
  last = colors.size - 1
  "{colors[..last].map(color => color.name).join(", ")} and {colors[last].name}"
}
