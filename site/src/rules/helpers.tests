import random
import ./card { Action, Card, Wanted }
import ./dish { Color, Dish, Square }
import ./design { Design }
import ./drawing { Drawing }
import ./level { Allowance }
import ./lizard { Lizard }
import ./notation { read_card }
import ./silhouette { Part }

// Reads a dish such as "..G/.Y.", whose rows are separated by slashes.
pub fn dish_of(drawing: Str) -> Dish {
  Dish { rows: drawing.split('/').list().map(row => row.bytes.map(Color.from_letter)) }
}

// Reads a drawing such as "ut#h/..c.", and puts its first cell at `x` and `y`.
pub fn drawing_of(letters: Str, x: Int, y: Int) -> Drawing {
  rows = letters.split('/').list().map(row => {
    row.bytes.map(letter => Part.all.first_where(part => part.letter == letter))
  })

  Drawing { rows, first_cell: Square { x, y } }
}

pub const newt = Design {
  name: "Newt",
  drawing: drawing_of("ut#h", 2, 0),
  allowance: Allowance { cards: 4, colors: Color.all },
  injuries: [:tail],
}

pub const card_a = "???/?G?/??? divide .../Y.B/..."
pub const card_b = "???/?Y?/??? divide .../B../..."
pub const pink_dies = "???/?P?/??? die"

// These win the newt, and so do the first two alone.
pub const newt_cards: List<Card> = [card_a, card_b, pink_dies].map(read_card)

// These win the newt. The second card changes no cell, but it stops the tail at its tip.
pub const guarded_cards: List<Card> = [
  "???/?G?/??? divide .../B.B/...",
  "???/?BB/??? become B",
  "???/?B?/??? divide .../B../...",
].map(read_card)

// These win the newt. The fourth is idle, and the first heals the tail until the fourth has gone.
pub const idle_in_turn: List<Card> = [
  "???/?GB/??? divide .../Y../...",
  card_a,
  card_b,
  "???/GB?/??? become B",
  "???/?B?/??? become P",
].map(read_card)

// A lizard that its maker has finished drawing, with these cards on show.
pub fn unsolved_lizard(design: Design, cards: [Card]) -> Lizard {
  var lizard = Lizard.made(design, cards)
  lizard.leave_drawing()
  lizard
}

pub fn solved_lizard(design: Design, cards: [Card]) -> Lizard {
  var lizard = unsolved_lizard(design, cards)
  lizard.record_win(cards)
  lizard
}

// It has room for six cards, and was won with two.
pub fn solved_newt(name: Str = "Newt") -> Lizard {
  design = Design { ..newt, name, allowance: Allowance { ..newt.allowance, cards: 6 } }
  solved_lizard(design, newt_cards[..2])
}

// It has room for four cards, and was won with three, so its solution can be beaten.
pub fn padded_newt() -> Lizard { solved_lizard(newt, newt_cards) }

// These pictures ask for little, since a picture that's wholly random almost never matches.
pub fn random_cards(edit rng: random.Rng) -> List<Card> {
  var cards = List<Card>()
  for _ in 0..6 {
    var picture = [Wanted.anything; 8]
    for _ in 0..rng.below(3) {
      choices = [Wanted.empty, Wanted.alive, Wanted.colored(random_color(edit rng))]
      picture[rng.below(8)] = choices[rng.below(3)]
    }

    color = random_color(edit rng)
    cards.push(Card {
      color,
      picture,
      action: random_action(edit rng),
      is_mirrored: rng.below(2) == 0,
    })
  }

  cards
}

fn random_color(edit rng: random.Rng) -> Color { Color.all[rng.below(4)] }

fn random_action(edit rng: random.Rng) -> Action {
  var daughters: [Color?; 8] = [none; 8]
  for _ in 0..3 { daughters[rng.below(8)] = random_color(edit rng) }
  match rng.below(6) {
    0 => :die
    1 => :become(random_color(edit rng))
    else => :divide(daughters)
  }
}
