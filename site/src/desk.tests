import test_tabs { css, wait }
import ./helpers { card_count, open_game, open_hatchling_with, open_with, save_cards }
import ./rules/helpers as samples { padded_newt }
import ./rules/levels { hatchling }
import ./rules/notation { read_card }

with test_tabs

test "a card can be added, edited, removed and brought back" {
  tab = open_game()
  tab.click("Add a card")
  expect tab.texts("Card 3: color") == ["A yellow cell"]
  tab.click("Card 3: top neighbor")
  tab.click("Empty")
  tab.type("Card 3: action", "Recolor")
  expect tab.texts("Card 3: new color") == ["A green cell"]
  tab.click("Remove card 1")
  expect card_count(tab) == "2 of 4" and tab.texts("Card 2: top neighbor") == ["Empty"]
  tab.click("Undo")
  expect card_count(tab) == "3 of 4" and tab.texts("Card 3: top neighbor") == ["Empty"]
  tab.click("Redo")
  expect card_count(tab) == "2 of 4"
}

test "a full stack takes no more, and Undo doesn't reach into another level" {
  tab = open_game()
  tab.click("Add a card")
  tab.click("Add a card")
  expect tab.is_disabled("The stack is full")
  tab.click("Gecko")
  expect tab.is_disabled("Undo") and card_count(tab) == "0 of 10"
}

test "two tabs build on each other's cards, and neither can undo the other's" {
  (one, other) = (open_game(), open_game())
  one.click("Add a card")
  wait(1s)
  other.click("Add a card")
  wait(1s)
  expect card_count(one) == "4 of 4" and one.is_disabled("Undo")
}

test "two tabs build on each other's cards for an own lizard too" {
  one = open_with([padded_newt()])
  other = open_game()
  one.click("Remove card 3")
  wait(1s)
  other.click("Remove card 2")
  wait(1s)
  expect card_count(one) == "1 of 4" and one.is_disabled("Undo")
}

test "a menu closes when another tab removes its card" {
  (one, other) = (open_game(), open_game())
  one.click("Card 1: top neighbor")
  expect one.is_visible("Any cell")
  other.click("Remove card 1")
  wait(1s)
  expect one.texts("Card 1: color") == ["A pink cell"] and not one.is_visible("Any cell")
}

test "however another tab rearranges the cards, an edit that began on one changes no other" {
  set_time_limit(120s)
  tab = open_hatchling_with(["???/?Y?/??? die", "???/?G?/??? die", "???/?P?/??? die"])
  is_dragging = each(true, false)
  if is_dragging {
    tab.press_in("Move yellow card", "space")
    tab.press("down")
  } else {
    tab.click("Card 1: top neighbor")
  }

  order = each("G P", "G Y P", "G P Y")
  theirs = order.words().list().map(letter => "???/?{letter}?/??? die")
  save_cards(tab, hatchling, theirs.map(card => read_card(card)))
  wait(250ms)
  if is_dragging { tab.press("space") } else if tab.is_visible("Any cell") { tab.click("Any cell") }
  shown = List.filled_by(theirs.size, i => {
    (tab.texts("Card {i + 1}: color") + tab.texts("Card {i + 1}: top neighbor")).join(": ")
  })

  expect shown.filter(card => not card.starts_with("A yellow"))
    == ["A green cell: Doesn't matter", "A pink cell: Doesn't matter"]
}
