import test_tabs { BrowserTab, css, wait }
import ./helpers {
  card_count, finish_hatchling, medals, open_game, open_hatchling_with, open_with, reload,
  save_cards, save_of, take_solution, verdict,
}
import ./rules/helpers as samples { newt, newt_cards, padded_newt, solved_newt, unsolved_lizard }
import ./rules/levels { hatchling }
import ./rules/notation { read_card }

with test_tabs

test "a level is won only when the last wound has been seen to heal" {
  tab = open_game()
  finish_hatchling(tab)
  tab.type("Timeline", "7")
  expect not tab.is_visible("It regrows!") and medals(tab) == ""
  tab.click("Resume")
  wait(2s)
  expect tab.is_visible("It regrows!") and medals(tab) == "★"
  tab.click("Next: Slow worm")
  expect not tab.is_visible("It regrows!") and medals(tab) == "★"
}

test "a wound that doesn't heal wins nothing" {
  tab = open_game()
  tab.click("Chameleon")
  tab.click("Remove card 1")
  tab.press_in("Timeline", "end")
  expect verdict(tab).starts_with("The front leg didn't heal") and medals(tab) == ""
}

test "a star takes a short stack, and a longer one doesn't lose it" {
  tab = open_game()
  finish_hatchling(tab)
  tab.click("Add a card")
  tab.press_in("Timeline", "end")
  expect tab.is_visible("It passed the test with 4 cards. Do it with 3 for a star.")
  expect medals(tab) == "✓"
  tab.click("Undo")
  tab.click("Redo")
  expect medals(tab) == "★"
}

test "each level's cards, and the open level, outlast a reload" {
  tab = open_game()
  finish_hatchling(tab)
  tab.click("Skink")
  tab.click("Add a card")
  tab.click("Mirror card 1")
  reload(tab)
  expect tab.attribute("Mirror card 1", "aria-pressed") == "true"
  tab.click("Hatchling")
  expect tab.texts("Card 3: left daughter") == ["A pink daughter"]
  tab.click("Start over")
  expect card_count(tab) == "2 of 4"
  tab.click("Undo")
  expect card_count(tab) == "3 of 4"
}

test "two tabs build on each other's cards, and neither can undo the other's" {
  (one, other) = (open_game(), open_game())
  one.click("Add a card")
  wait(1s)
  other.click("Add a card")
  wait(1s)
  expect card_count(one) == "4 of 4" and one.is_disabled("Undo")
}

test "a save that's damaged, or names an unknown level, gives a fresh start" {
  tab = open_game()
  tab.store(:local, "progress", each("[oops", `{"open_level":"basilisk"}`))
  reload(tab)
  expect tab.texts(css(".story h2")) == ["Hatchling"] and card_count(tab) == "2 of 4"
}

test "an older save, which names the open lizard itself, opens on that lizard" {
  (id, name) = each(("komodo", "Komodo dragon"), ("own-1", "Newt"))
  tab = open_game()
  tab.store(:local, "lizards", save_of([solved_newt()]))
  tab.store(:local, "progress", `{"open_level":"` + id + `"}`)
  reload(tab)
  expect tab.texts(css(".story h2")) == [name]
}

fn saved_records(tab: BrowserTab) -> Text {
  (tab.stored(:local, "progress") else "").cut_text(`"fewest_cards":`).1 else ""
}

test "breaking a stack that has won, or leaving for another lizard, sets no record" {
  tab = open_game()
  finish_hatchling(tab)
  tab.click("Add a card")
  tab.press_in("Timeline", "end")
  expect saved_records(tab) == `{"hatchling":4}}`
  tab.click(each("Remove card 3", "Start over", "Slow worm"))
  wait(1s)
  expect saved_records(tab) == `{"hatchling":4}}` and medals(tab) == "✓"
}

test "two tabs that play different lizards at once each keep the other's medal" {
  set_time_limit(120s)
  (one, other) = (open_game(), open_game())
  finish_hatchling(one)
  other.click("Skink")
  take_solution(other)
  one.click("Run the test")
  other.click("Run the test")
  wait(15s)
  for tab in [one, other] {
    expect saved_records(tab) == `{"hatchling":3,"skink":4}}` and medals(tab) == "★★"
  }
}

test "a tab that missed another's new card doesn't save over it" {
  tab = open_game()
  finish_hatchling(tab)
  theirs = tab.stored(:local, "progress")
  tab.click("Remove card 3")
  tab.store(:local, "progress", theirs, is_heard: false)
  tab.type("Card 1: action", "Die")
  expect card_count(tab) == "3 of 4"
  reload(tab)
  expect card_count(tab) == "3 of 4"
}

test "whatever a tab does first after missing a save, the newer cards stay" {
  set_time_limit(120s)
  tab = open_game()
  finish_hatchling(tab)
  theirs = tab.stored(:local, "progress")
  tab.click("Remove card 3")
  tab.click("Remove card 2")
  tab.click("Remove card 1")
  tab.click("Undo")
  tab.store(:local, "progress", theirs, is_heard: false)
  tab.click(each("Add a card", "Remove card 1", "Undo", "Redo", "Start over", "Skink"))
  reload(tab)
  tab.click("Hatchling")
  expect card_count(tab) == "3 of 4"
  expect tab.texts("Card 3: left daughter") == ["A pink daughter"]
}

test "a saved card that the level doesn't allow is left out, and the rest can still be edited" {
  tab = open_hatchling_with(["???/?G?/??? die mirrored", "???/?Y?/??? die"])
  expect card_count(tab) == "1 of 4"
  tab.click("Add a card")
  reload(tab)
  expect card_count(tab) == "2 of 4"
}

test "a menu closes when another tab removes its card" {
  (one, other) = (open_game(), open_game())
  one.click("Card 1: top neighbor")
  expect one.is_visible("Any cell")
  other.click("Remove card 1")
  wait(1s)
  expect one.texts("Card 1: color") == ["A pink cell"] and not one.is_visible("Any cell")
}

test "however another tab rearranges the cards, an edit that began on one changes no other" {
  set_time_limit(120s)
  tab = open_hatchling_with(["???/?Y?/??? die", "???/?G?/??? die", "???/?P?/??? die"])
  is_dragging = each(true, false)
  if is_dragging {
    tab.press_in("Move yellow card", "space")
    tab.press("down")
  } else {
    tab.click("Card 1: top neighbor")
  }

  order = each("G P", "G Y P", "G P Y")
  theirs = order.words().list().map(letter => "???/?{letter}?/??? die")
  save_cards(tab, hatchling, theirs.map(card => read_card(card)))
  wait(250ms)
  if is_dragging { tab.press("space") } else if tab.is_visible("Any cell") { tab.click("Any cell") }
  shown = List.filled_by(theirs.size, i => {
    (tab.texts("Card {i + 1}: color") + tab.texts("Card {i + 1}: top neighbor")).join(": ")
  })

  expect shown.filter(card => not card.starts_with("A yellow"))
    == ["A green cell: Doesn't matter", "A pink cell: Doesn't matter"]
}

test "an own lizard gets its solution, its star and its hint by being won" {
  tab = open_with([unsolved_lizard(newt, newt_cards)])
  expect tab.is_visible("Not solved yet") and not tab.is_visible("Hint") and medals(tab) == ""
  tab.press_in("Timeline", "end")
  expect tab.is_visible("★ for 3 cards") and tab.is_visible("Hint") and medals(tab) == "★"
  tab.click("Remove card 3")
  tab.click("Start over")
  reload(tab)
  expect tab.is_visible("★ for 2 cards") and card_count(tab) == "0 of 4"
  tab.click("Hatchling")
  expect card_count(tab) == "2 of 4" and not tab.is_visible("Earlier stacks")
  tab.click(css(".levels .name", text: "Newt"))
  tab.click("Earlier stacks")
  tab.click("Bring back stack 1 (2 cards)")
  expect verdict(tab) == "That's the shape, and it holds still. But can it heal?"
}

test "two tabs build on each other's cards for an own lizard too" {
  one = open_with([padded_newt()])
  other = open_game()
  one.click("Remove card 3")
  wait(1s)
  other.click("Remove card 2")
  wait(1s)
  expect card_count(one) == "1 of 4" and one.is_disabled("Undo")
}
