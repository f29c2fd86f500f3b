import test_tabs { BrowserTab, css, wait }
import ./helpers {
  card_count, finish_hatchling, medals, open_game, open_hatchling_with, open_with, reload,
  take_solution, verdict,
}
import ./rules/helpers as samples { newt, newt_cards, unsolved_lizard }

with test_tabs

test "a level is won only when the last wound has been seen to heal" {
  tab = open_game()
  finish_hatchling(tab)
  tab.type("Timeline", "7")
  expect not tab.is_visible("It regrows!") and medals(tab) == ""
  tab.click("Resume")
  wait(2s)
  expect tab.is_visible("It regrows!") and medals(tab) == "★"
  tab.click("Next: Slow worm")
  expect not tab.is_visible("It regrows!") and medals(tab) == "★"
}

test "a wound that doesn't heal wins nothing" {
  tab = open_game()
  tab.click("Chameleon")
  tab.click("Remove card 1")
  tab.press_in("Timeline", "end")
  expect verdict(tab).starts_with("The front leg didn't heal") and medals(tab) == ""
}

test "a star takes a short stack, and a longer one doesn't lose it" {
  tab = open_game()
  finish_hatchling(tab)
  tab.click("Add a card")
  tab.press_in("Timeline", "end")
  expect tab.is_visible("It passed the test with 4 cards. Do it with 3 for a star.")
  expect medals(tab) == "✓"
  tab.click("Undo")
  tab.click("Redo")
  expect medals(tab) == "★"
}

fn saved_records(tab: BrowserTab) -> Text {
  (tab.stored(:local, "progress") else "").cut_text(`"fewest_cards":`).1 else ""
}

test "breaking a stack that has won, or leaving for another lizard, sets no record" {
  tab = open_game()
  finish_hatchling(tab)
  tab.click("Add a card")
  tab.press_in("Timeline", "end")
  expect saved_records(tab) == `{"hatchling":4}}`
  tab.click(each("Remove card 3", "Start over", "Slow worm"))
  wait(1s)
  expect saved_records(tab) == `{"hatchling":4}}` and medals(tab) == "✓"
}

test "two tabs that play different lizards at once each keep the other's medal" {
  set_time_limit(120s)
  (one, other) = (open_game(), open_game())
  finish_hatchling(one)
  other.click("Skink")
  take_solution(other)
  one.click("Run the test")
  other.click("Run the test")
  wait(15s)
  for tab in [one, other] {
    expect saved_records(tab) == `{"hatchling":3,"skink":4}}` and medals(tab) == "★★"
  }
}

test "a tab that missed another's new card doesn't save over it" {
  tab = open_game()
  finish_hatchling(tab)
  theirs = tab.stored(:local, "progress")
  tab.click("Remove card 3")
  tab.store(:local, "progress", theirs, is_heard: false)
  tab.type("Card 1: action", "Die")
  expect card_count(tab) == "3 of 4"
  reload(tab)
  expect card_count(tab) == "3 of 4"
}

test "whatever a tab does first after missing a save, the newer cards stay" {
  set_time_limit(120s)
  tab = open_game()
  finish_hatchling(tab)
  theirs = tab.stored(:local, "progress")
  tab.click("Remove card 3")
  tab.click("Remove card 2")
  tab.click("Remove card 1")
  tab.click("Undo")
  tab.store(:local, "progress", theirs, is_heard: false)
  tab.click(each("Add a card", "Remove card 1", "Undo", "Redo", "Start over", "Skink"))
  reload(tab)
  tab.click("Hatchling")
  expect card_count(tab) == "3 of 4"
  expect tab.texts("Card 3: left daughter") == ["A pink daughter"]
}

test "a saved card that the level doesn't allow is left out, and the rest can still be edited" {
  tab = open_hatchling_with(["???/?G?/??? die mirrored", "???/?Y?/??? die"])
  expect card_count(tab) == "1 of 4"
  tab.click("Add a card")
  reload(tab)
  expect card_count(tab) == "2 of 4"
}

test "an own lizard gets its solution, its star and its hint by being won" {
  tab = open_with([unsolved_lizard(newt, newt_cards)])
  expect tab.is_visible("Not solved yet") and not tab.is_visible("Hint") and medals(tab) == ""
  tab.press_in("Timeline", "end")
  expect tab.is_visible("★ for 3 cards") and tab.is_visible("Hint") and medals(tab) == "★"
  tab.click("Remove card 3")
  tab.click("Start over")
  reload(tab)
  expect tab.is_visible("★ for 2 cards") and card_count(tab) == "0 of 4"
  tab.click("Hatchling")
  expect card_count(tab) == "2 of 4" and not tab.is_visible("Earlier stacks")
  tab.click(css(".levels .name", text: "Newt"))
  tab.click("Earlier stacks")
  tab.click("Bring back stack 1 (2 cards)")
  expect verdict(tab) == "That's the shape, and it holds still. But can it heal?"
}
