import json
import test_tabs { css, wait }
import ../helpers {
  address_of, card_count, click_in_dish, earlier_stacks, idle_labels, open_and_win, open_game,
  open_hatchling_with, reload, take_solution,
}
import ../rules/card { Card }
import ../rules/design { Design }
import ../rules/helpers as samples {
  card_a, card_b, drawing_of, guarded_cards, newt, pink_dies, solved_newt,
}
import ../rules/levels { hatchling }
import ../rules/notation { read_card }

with test_tabs

test "idle cards are labeled only while the win is on show" {
  tab = open_and_win([pink_dies, card_a, pink_dies, card_b].map(read_card))
  expect idle_labels(tab) == ["1: Idle", "3: Idle"]
  tab.click("Step back")
  expect idle_labels(tab).is_empty()
  tab.click("Step forward")
  tab.click("Remove card 1")
  expect idle_labels(tab) == ["2: Idle"]
  tab.click("Remove card 3")
  expect idle_labels(tab).is_empty()
}

test "an idle card that the win needs is labeled as such" {
  tab = open_and_win([read_card(pink_dies)] + guarded_cards)
  expect idle_labels(tab) == ["1: Idle", "3: Idle, but needed"]
}

test "a label from a clicked square comes first, and the other idle cards keep theirs" {
  // The head sends a yellow daughter to the tail's square too, but the first card wins that birth.
  seconder = "???/?B?/??? divide .../Y../..."
  cards = ["???/?G?/??? divide .../..Y/...", "???/?Y?/??? divide .../..B/...", seconder, pink_dies]
  tab = open_and_win(cards.map(read_card), design: Design {
    ..newt,
    drawing: drawing_of("#th", 0, 0),
  })

  expect idle_labels(tab) == ["3: Idle", "4: Idle"]
  click_in_dish(tab, (5, 3), 2, 1)
  expect tab.texts(css(".blamed .rank")) == ["1", "3"] and idle_labels(tab) == ["4: Idle"]
  tab.click("Close the inspector")
  expect idle_labels(tab) == ["3: Idle", "4: Idle"]
}

test "a player who looks at the solution and goes on to the next lizard keeps their own cards" {
  tab = open_hatchling_with(["???/?G?/??? become P"])
  take_solution(tab)
  tab.click("Slow worm")
  expect not tab.is_visible("Earlier stacks")
  tab.click("Hatchling")
  tab.click("Earlier stacks")
  tab.click("Bring back stack 1 (1 card)")
  expect card_count(tab) == "1 of 4" and tab.texts("Card 1: new color") == ["A pink cell"]
}

test "bringing a stack back keeps the one on show, and none is listed twice" {
  tab = open_hatchling_with(["???/?G?/??? become P"])
  tab.click("Start over")
  tab.click("Add a card")
  for wanted in ["1 (1 card)", "2 (3 cards)", "1 (1 card)"] {
    tab.click("Earlier stacks")
    tab.click("Bring back stack {wanted}")
  }

  tab.resize(320, 740)
  expect not tab.overflows_horizontally(css("html"))
  expect earlier_stacks(tab) == ["Bring back stack 1 (1 card)", "Bring back stack 2 (3 cards)"]
}

test "every stack that a player has swapped away is still saved once Undo has forgotten it" {
  set_time_limit(120s)
  tab = open_game()
  swaps: List<List<Text>> = [
    ["Hint", "All but its last card"],
    ["Hint", "The whole solution"],
    ["Start over"],
  ]
  for i, clicks in swaps {
    tab.type("Card {i + 1}: action", "Die")
    for button in clicks { tab.click(button) }
  }

  match each("another lizard", "a reload", "another tab") {
    "another lizard" => tab.click("Skink")
    "a reload" => reload(tab)
    else => open_game().click("Add a card")
  }

  wait(250ms)
  expect tab.is_disabled("Undo")
  for i, dealt in [hatchling.given[..], hatchling.solution[..2], hatchling.solution[..]] {
    var own: List<Card> = copy dealt
    own[i].action = :die
    expect (tab.stored(:local, "progress") else "").contains(json.encode(own))
  }
}

test "an empty stack is set aside on a level that starts with cards, and not on an own lizard" {
  set_time_limit(120s)
  tab = open_game()
  for button in ["Remove card 2", "Remove card 1", "Start over"] { tab.click(button) }
  expect card_count(tab) == "2 of 4" and earlier_stacks(tab) == ["Bring back stack 1 (0 cards)"]
  tab.visit(address_of(solved_newt()))
  take_solution(tab)
  expect card_count(tab) == "2 of 6" and earlier_stacks(tab).is_empty()
}
