import json
import test_tabs { css, wait }
import ../helpers {
  card_count, earlier_stacks, medals, open_game, open_hatchling_with, reload, take_solution,
}
import ../rules/card { Card }
import ../rules/levels { hatchling, levels }

with test_tabs

test "each level's solution wins a star, needs its last card and has none that's idle" {
  set_time_limit(120s)
  tab = open_game()
  for level in levels {
    tab.click(level.name)
    for (offer, wins) in [("All but its last card", false), ("The whole solution", true)] {
      tab.click("Hint")
      tab.click(offer)
      tab.press_in("Timeline", "end")
      expect tab.is_visible("It regrows!") == wins
      expect tab.count(css(".idle, .clear")) == 0
    }
  }

  expect medals(tab) == "★★★★★★★★★"
}

test "the keys for Undo and Redo swap between a player's cards and a solution" {
  tab = open_game()
  take_solution(tab)
  tab.press("ctrl+z")
  expect card_count(tab) == "2 of 4"
  tab.press("ctrl+shift+z")
  expect card_count(tab) == "3 of 4"
}

test "the rules open and close" {
  tab = open_game()
  tab.click("How to play")
  expect tab.is_visible("Each generation") and tab.is_visible("Idle cards")
  tab.press("escape")
  expect not tab.is_visible("Each generation")
}

test "a player who looks at the solution and goes on to the next lizard keeps their own cards" {
  tab = open_hatchling_with(["???/?G?/??? become P"])
  take_solution(tab)
  tab.click("Slow worm")
  expect not tab.is_visible("Earlier stacks")
  tab.click("Hatchling")
  tab.click("Earlier stacks")
  tab.click("Bring back stack 1 (1 card)")
  expect card_count(tab) == "1 of 4" and tab.texts("Card 1: new color") == ["A pink cell"]
}

test "bringing a stack back keeps the one on show, and none is listed twice" {
  tab = open_hatchling_with(["???/?G?/??? become P"])
  tab.click("Start over")
  tab.click("Add a card")
  for wanted in ["1 (1 card)", "2 (3 cards)", "1 (1 card)"] {
    tab.click("Earlier stacks")
    tab.click("Bring back stack {wanted}")
  }

  tab.resize(320, 740)
  expect not tab.overflows_horizontally(css("html"))
  expect earlier_stacks(tab) == ["Bring back stack 1 (1 card)", "Bring back stack 2 (3 cards)"]
}

test "every stack that a player has swapped away is still saved once Undo has forgotten it" {
  set_time_limit(120s)
  tab = open_game()
  swaps: List<List<Text>> = [
    ["Hint", "All but its last card"],
    ["Hint", "The whole solution"],
    ["Start over"],
  ]
  for i, clicks in swaps {
    tab.type("Card {i + 1}: action", "Die")
    for button in clicks { tab.click(button) }
  }

  match each("another lizard", "a reload", "another tab") {
    "another lizard" => tab.click("Skink")
    "a reload" => reload(tab)
    else => open_game().click("Add a card")
  }

  wait(250ms)
  expect tab.is_disabled("Undo")
  for i, dealt in [hatchling.given[..], hatchling.solution[..2], hatchling.solution[..]] {
    var own: List<Card> = copy dealt
    own[i].action = :die
    expect (tab.stored(:local, "progress") else "").contains(json.encode(own))
  }
}
