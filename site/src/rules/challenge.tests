import json
import ./helpers { newt, newt_cards, solved_newt, unsolved_lizard }
import ./levels { levels }

test "each of the nine comes with its own words, starting cards and solution" {
  level = levels[each(0..levels.size)]
  challenge = Challenge.of_level(level)
  expect (challenge.id, challenge.name, challenge.story) == (level.id, level.name, level.story)
  expect challenge.solution == Solution { cards: level.solution, hint: level.hint }
  expect challenge.given == level.given and challenge.par() == level.par()
}

test "an own lizard starts with no cards, and has a solution and a hint only once it's won" {
  unsolved = Challenge.of_lizard("own-1", unsolved_lizard(newt, newt_cards))
  expect unsolved.given.is_empty() and unsolved.solution is none and unsolved.par() is none
  expect Challenge.of_lizard("own-1", solved_newt()).solution
    == Solution { cards: newt_cards[..2], hint: "It has been solved with 2 cards." }
}

test "an edited save's solution of no cards counts as none" {
  saved = json.encode(unsolved_lizard(newt, [])).replace(`"cards":[]`, `"cards":[],"best":[]`)
  lizard = json.decode<Lizard>(saved)
  expect lizard.best is some([]) and Challenge.of_lizard("own-1", lizard).solution is none
}
