import random
import ./dish { Color }
import ./growth { next_generation }
import ./helpers { card_a, card_b, guarded_cards, newt, pink_dies, random_cards }
import ./level { Allowance, cuts_for }
import ./levels { levels }
import ./notation { read_card }
import ./silhouette { Silhouette }
import ./trial { Cut }

fn newt_trial(cards: [Card]) -> Trial {
  silhouette = newt.drawing.silhouette()
  Trial(cards, silhouette, cuts_for(silhouette, newt.injuries))
}

// The cards are numbered from 1, as they are on the page.
fn idle_on_newt(cards: [Str]) -> List<Int> {
  trial = newt_trial(cards.map(read_card))
  expect trial.is_passed()
  idle_cards(trial).map(position => position + 1)
}

test "a card that no cell obeys is idle" {
  expect idle_on_newt([pink_dies, card_a, pink_dies, card_b]) == [1, 3]
  expect idle_on_newt([card_a, card_b, "???/?G?/??? die"]) == [3]
}

test "a card that's used only in healing isn't idle" {
  first_growth = "???/?G_/??? divide .../Y.B/..."
  expect idle_on_newt([first_growth, card_b, "???/?G?/??? divide .../Y../...", pink_dies]) == [4]
}

test "a card that's obeyed is idle unless a cell changes" {
  expect idle_on_newt([card_a, card_b, "???/?B?/??? become B"]) == [3]
  expect idle_on_newt([card_a, card_b, "???/?B?/??? become P"]) == []
  expect idle_on_newt([card_a, card_b, "???/GB?/??? divide .../P../..."]) == [3]
}

test "a card whose births all lose is idle, even if it sends the winner's color" {
  // The trunk and the head both send a daughter to the tail's square.
  lizard = Silhouette("Oth")
  cards = [
    "???/?G?/??? divide .../..Y/...",
    "???/?Y?/??? divide .../..B/...",
    each("???/?B?/??? divide .../Y../...", "???/?B?/??? divide .../P../..."),
  ]
  trial =
    Trial(cards.map(read_card), lizard, [Cut { name: "tail", squares: [Square { x: 2, y: 1 }] }])
  expect trial.is_passed() and idle_cards(trial) == [2]
}

test "none of the nine's solutions has an idle card, not even the one that kills the yolk" {
  for level in levels {
    expect idle_cards(Trial(level.solution, level.silhouette, level.cuts())).is_empty()
  }
}

// This model asks nothing about winners or causes. A card yields to all those above it, so it's
// idle if dealing it below them never changes the next generation.
fn is_modeled_idle(trial: Trial, position: Size) -> Bool {
  trial.stages.all(stage => stage.generations.all(dish => {
    before = next_generation(trial.cards[..position], dish)
    before == next_generation(trial.cards[..=position], dish)
  }))
}

test "the idle cards agree with a model that deals the cards one at a time" (seed: u32) {
  var rng = random.new(seed)
  var cards = random_cards(edit rng)
  cards[rng.below(6)].color = Color.green
  trial = newt_trial(cards)
  for position in 0..cards.size {
    expect idle_cards(trial).has(position) == is_modeled_idle(trial, position)
  }
}

fn stack_of(cards: [Card]) -> Stack { Stack(Allowance { cards: 14, colors: Color.all }, cards) }

fn cleared(cards: [Card]) -> List<Card> {
  var stack = stack_of(cards)
  trial = newt_trial(cards)
  expect trial.is_passed()
  stack.remove_all(find_idle(stack, trial).spare)
  stack.cards()
}

test "an idle card stays if the win needs it, and the others go" {
  expect idle_cards(newt_trial(guarded_cards)) == [1] and cleared(guarded_cards) == guarded_cards
  for place in 0..=3 {
    padded = guarded_cards[..place] + [read_card(pink_dies)] + guarded_cards[place..]
    expect cleared(padded) == guarded_cards
  }
}

test "of two idle cards that do the same job, the one that's obeyed stays" {
  guard = guarded_cards[1]
  expect cleared([guard] + guarded_cards) == [guard, guarded_cards[0], guarded_cards[2]]
}

test "an idle card that only holds back another idle one goes with it" {
  green_pair = ["???/?G?/??? become G", "???/?G?/??? die"].map(read_card)
  blue_pair = ["???/?B?/??? become B", "???/?B?/??? die"].map(read_card)
  needed = [card_a, card_b].map(read_card)
  expect cleared(needed + blue_pair) == needed
  expect cleared(guarded_cards + green_pair + blue_pair) == guarded_cards
}

test "idle cards all go if the stack still passes, even though the body then grows another way" {
  cards = [card_a, card_b, "???/GB?/??? become B", "???/?B?/??? become P"].map(read_card)
  expect cleared(cards) == cards[..2] + cards[3..]
}

test "a card that's needed only while an idle one is above it goes too" {
  // Without the fifth card the right head turns pink, and then the first would kill it.
  cards = [
    "???/GP?/??? die",
    "???/?G?/??? divide .B./Y.B/...",
    "???/?YY/??? become Y",
    "???/?Y?/??? divide .../Y../...",
    "???/GB?/??? become B",
    "???/?B?/??? become P",
  ].map(read_card)
  trial = Trial(cards, Silhouette("..h.\nutOh"), [])
  expect trial.is_passed()
  expect find_idle(stack_of(cards), trial) == Idle { all: [0, 2, 4], spare: [0, 4] }
}

test "the cards are found by their ids after a move" {
  var stack = stack_of([card_a, card_b, pink_dies].map(read_card))
  stack.move(2, 0)
  expect find_idle(stack, newt_trial(stack.cards())) == Idle { all: [2], spare: [2] }
}

test "clearing a padded stack keeps its win and its busy cards, and leaves nothing to spare" (
  seed: u32,
) {
  var rng = random.new(seed)
  var cards = copy guarded_cards
  for extra in random_cards(edit rng) + random_cards(edit rng)[..5] {
    place = rng.below(cards.size + 1)
    padded = cards[..place] + [extra] + cards[place..]
    if newt_trial(padded).is_passed() { cards = padded }
  }

  (stack, trial) = (stack_of(cards), newt_trial(cards))
  spare = find_idle(stack, trial).spare
  expect newt_trial(cleared(cards)).is_passed()
  for position, entry in stack.entries {
    if not is_modeled_idle(trial, position) {
      expect not spare.has(entry.id)
    } else if not spare.has(entry.id) {
      expect not newt_trial(stack.cards_without(spare + [entry.id])).is_passed()
    }
  }
}
