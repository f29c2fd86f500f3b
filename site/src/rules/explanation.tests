import random
import ./film { Film }
import ./gap { explain_gap }
import ./helpers { random_cards }
import ./notation { read_card }
import ./silhouette { Silhouette }
import ./trial { Trial }

// The first cell is at (3, 1).
fn explained(written: [Str], position: Int, x: Int, y: Int) -> List<Text> {
  (cards, square) = (written.map(read_card), Square { x, y })
  film = Film(Trial(cards, Silhouette("utO"), []))
  explanation(explain_gap(film, position, square), cards, square)
}

test "a mirrored card that fails both ways up gives both, in the dish's directions" {
  expect explained(["??B/?G?/?*? divide .../Y../... mirrored"], 0, 2, 1) == [
    "Card 1 draws a daughter here from the green cell to the right of this square. "
      + "Right way up, card 1 wants the square to the upper right of the cell to be blue, but finds "
      + "it empty. It also wants the square below the cell to be alive, but finds it empty. "
      + "Upside down, card 1 wants the square above the cell to be alive, but finds it empty. "
      + "It also wants the square to the lower right of the cell to be blue, but finds it empty.",
  ]
}

test "each neighbor's cards are listed in stack order, each with its own reason" {
  cards = [
    "???/?Y?/??? divide .B./.../.P. mirrored",
    "???/?G?/??? divide Y../.../...",
    "???/?G?/??? divide .../B../...",
    "???/?Y?/??_ divide .../.../.G.",
  ]
  expect explained(cards, 1, 2, 1) == [
    "Card 1 draws a daughter here from the yellow cell above this square. Nothing stops it: "
      + "card 1 sends a blue daughter and a pink daughter here in the next generation.",
    "Card 4 draws a daughter here from the yellow cell above this square. "
      + "Card 4 wants the square to the lower right of the cell to be empty, but finds it green.",
    "Card 3 draws a daughter here from the green cell to the right of this square. "
      + "Card 3 matches, but the cell obeys card 2, which is nearer the top.",
  ]
}

test "a stump that's further off sends its daughter toward the gap, and not into it" {
  cards = [
    "???/?G?/??? divide .P./Y../...",
    "???/_Y?/??? divide .../B../...",
    "???/?Y?/??? die",
    "???/?B?/??? die",
  ]
  expect explained(cards, 3, 1, 1) == [
    "The stump is ringed, at column 4, row 2. From there, card 1 grew a cell to the left of it, "
      + "which led here. Nothing stops it: card 1 sends a yellow daughter that way in the next "
      + "generation.",
  ]
}

test "with no card to name, the neighbors' colors are named" {
  expect explained([], 0, 2, 1)
    == ["Only green lives next to this square, and no card for that color sends a daughter here."]
  expect explained(["???/?G?/??? divide PP./.../.B."], 1, 2, 1) == [
    "Its neighbors are green, blue and pink, and no card for those colors sends a daughter here.",
  ]
}

test "every gap has words, and they name just the cards that get the label" (seed: u32) {
  var rng = random.new(seed)
  cards = random_cards(edit rng)
  film = Film(Trial(cards, Silhouette("tO"), []))
  latest = film.frames.size - 1
  dish = film.frames[latest].dish
  for square in dish.squares().filter(square => dish.at(square) is none) {
    gap = explain_gap(film, latest, square)
    words = explanation(gap, cards, square).join(" ").lower_ascii()
    expect words.ends_with(".") and words.contains("stump") == (gap.stump_square() is not none)
    for card in 0..cards.size { expect words.contains("card {card + 1}") == gap.names(card) }
  }
}
