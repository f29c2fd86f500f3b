import random
import ./dish { Color }
import ./growth { next_generation }
import ./helpers { newt, random_cards }
import ./levels { levels }
import ./notation { read_card }
import ./silhouette { Silhouette }
import ./trial { Cut }

const card_a = "???/?G?/??? divide .../Y.B/..."
const card_b = "???/?Y?/??? divide .../B../..."
const pink_dies = "???/?P?/??? die"

fn newt_trial(cards: [Card]) -> Trial { Trial(cards, newt.level().silhouette, newt.level().cuts()) }

// The cards are numbered from 1, as they are on the page.
fn idle_on_newt(cards: [Str]) -> List<Int> {
  trial = newt_trial(cards.map(read_card))
  expect trial.is_passed()
  idle_cards(trial).map(position => position + 1)
}

test "a card that no cell obeys is idle" {
  expect idle_on_newt([pink_dies, card_a, pink_dies, card_b]) == [1, 3]
  expect idle_on_newt([card_a, card_b, "???/?G?/??? die"]) == [3]
}

test "a card that's used only in healing isn't idle" {
  first_growth = "???/?G_/??? divide .../Y.B/..."
  expect idle_on_newt([first_growth, card_b, "???/?G?/??? divide .../Y../...", pink_dies]) == [4]
}

test "a card that's obeyed is idle unless a cell changes" {
  expect idle_on_newt([card_a, card_b, "???/?B?/??? become B"]) == [3]
  expect idle_on_newt([card_a, card_b, "???/?B?/??? become P"]) == []
  expect idle_on_newt([card_a, card_b, "???/GB?/??? divide .../P../..."]) == [3]
}

test "a card whose births all lose is idle, even if it sends the winner's color" {
  // The trunk and the head both send a daughter to the tail's square.
  lizard = Silhouette("Oth")
  cards = [
    "???/?G?/??? divide .../..Y/...",
    "???/?Y?/??? divide .../..B/...",
    each("???/?B?/??? divide .../Y../...", "???/?B?/??? divide .../P../..."),
  ]
  trial =
    Trial(cards.map(read_card), lizard, [Cut { name: "tail", squares: [Square { x: 2, y: 1 }] }])
  expect trial.is_passed() and idle_cards(trial) == [2]
}

test "none of the nine's solutions has an idle card, not even the one that kills the yolk" {
  for level in levels {
    expect idle_cards(Trial(level.solution, level.silhouette, level.cuts())).is_empty()
  }
}

// This model asks nothing about winners or causes. A card yields to all those above it, so it's
// idle if dealing it below them never changes the next generation.
fn is_modeled_idle(trial: Trial, position: Size) -> Bool {
  trial.stages.all(stage => stage.generations.all(dish => {
    before = next_generation(trial.cards[..position], dish)
    before == next_generation(trial.cards[..=position], dish)
  }))
}

test "the idle cards agree with a model that deals the cards one at a time" (seed: u32) {
  var rng = random.new(seed)
  var cards = random_cards(edit rng)
  cards[rng.below(6)].color = Color.green
  trial = newt_trial(cards)
  for position in 0..cards.size {
    expect idle_cards(trial).has(position) == is_modeled_idle(trial, position)
  }
}
