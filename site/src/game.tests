import test_tabs { css, wait }
import ./helpers {
  card_count, finish_hatchling, open_game, open_hatchling_with, open_with, reload, save_cards,
  save_of,
}
import ./rules/helpers as samples { padded_newt, solved_newt }
import ./rules/levels { hatchling }
import ./rules/notation { read_card }

with test_tabs

test "each level's cards, and the open level, outlast a reload" {
  tab = open_game()
  finish_hatchling(tab)
  tab.click("Skink")
  tab.click("Add a card")
  tab.click("Mirror card 1")
  reload(tab)
  expect tab.attribute("Mirror card 1", "aria-pressed") == "true"
  tab.click("Hatchling")
  expect tab.texts("Card 3: left daughter") == ["A pink daughter"]
  tab.click("Start over")
  expect card_count(tab) == "2 of 4"
  tab.click("Undo")
  expect card_count(tab) == "3 of 4"
}

test "two tabs build on each other's cards, and neither can undo the other's" {
  (one, other) = (open_game(), open_game())
  one.click("Add a card")
  wait(1s)
  other.click("Add a card")
  wait(1s)
  expect card_count(one) == "4 of 4" and one.is_disabled("Undo")
}

test "a save that's damaged, or names an unknown level, gives a fresh start" {
  tab = open_game()
  tab.store(:local, "progress", each("[oops", `{"open_level":"basilisk"}`))
  reload(tab)
  expect tab.texts(css(".story h2")) == ["Hatchling"] and card_count(tab) == "2 of 4"
}

test "an older save, which names the open lizard itself, opens on that lizard" {
  (id, name) = each(("komodo", "Komodo dragon"), ("own-1", "Newt"))
  tab = open_game()
  tab.store(:local, "lizards", save_of([solved_newt()]))
  tab.store(:local, "progress", `{"open_level":"` + id + `"}`)
  reload(tab)
  expect tab.texts(css(".story h2")) == [name]
}

test "a menu closes when another tab removes its card" {
  (one, other) = (open_game(), open_game())
  one.click("Card 1: top neighbor")
  expect one.is_visible("Any cell")
  other.click("Remove card 1")
  wait(1s)
  expect one.texts("Card 1: color") == ["A pink cell"] and not one.is_visible("Any cell")
}

test "however another tab rearranges the cards, an edit that began on one changes no other" {
  set_time_limit(120s)
  tab = open_hatchling_with(["???/?Y?/??? die", "???/?G?/??? die", "???/?P?/??? die"])
  is_dragging = each(true, false)
  if is_dragging {
    tab.press_in("Move yellow card", "space")
    tab.press("down")
  } else {
    tab.click("Card 1: top neighbor")
  }

  order = each("G P", "G Y P", "G P Y")
  theirs = order.words().list().map(letter => "???/?{letter}?/??? die")
  save_cards(tab, hatchling, theirs.map(card => read_card(card)))
  wait(250ms)
  if is_dragging { tab.press("space") } else if tab.is_visible("Any cell") { tab.click("Any cell") }
  shown = List.filled_by(theirs.size, i => {
    (tab.texts("Card {i + 1}: color") + tab.texts("Card {i + 1}: top neighbor")).join(": ")
  })

  expect shown.filter(card => not card.starts_with("A yellow"))
    == ["A green cell: Doesn't matter", "A pink cell: Doesn't matter"]
}

test "two tabs build on each other's cards for an own lizard too" {
  one = open_with([padded_newt()])
  other = open_game()
  one.click("Remove card 3")
  wait(1s)
  other.click("Remove card 2")
  wait(1s)
  expect card_count(one) == "1 of 4" and one.is_disabled("Undo")
}
