import test_tabs { css }
import ./helpers { card_count, finish_hatchling, open_game, reload, save_of }
import ./rules/helpers as samples { solved_newt }

with test_tabs

test "each level's cards, and the open level, outlast a reload" {
  tab = open_game()
  finish_hatchling(tab)
  tab.click("Skink")
  tab.click("Add a card")
  tab.click("Mirror card 1")
  reload(tab)
  expect tab.attribute("Mirror card 1", "aria-pressed") == "true"
  tab.click("Hatchling")
  expect tab.texts("Card 3: left daughter") == ["A pink daughter"]
  tab.click("Start over")
  expect card_count(tab) == "2 of 4"
  tab.click("Undo")
  expect card_count(tab) == "3 of 4"
}

test "a save that's damaged, or names an unknown level, gives a fresh start" {
  tab = open_game()
  tab.store(:local, "progress", each("[oops", `{"open_level":"basilisk"}`))
  reload(tab)
  expect tab.texts(css(".story h2")) == ["Hatchling"] and card_count(tab) == "2 of 4"
}

test "an older save, which names the open lizard itself, opens on that lizard" {
  (id, name) = each(("komodo", "Komodo dragon"), ("own-1", "Newt"))
  tab = open_game()
  tab.store(:local, "lizards", save_of([solved_newt()]))
  tab.store(:local, "progress", `{"open_level":"` + id + `"}`)
  reload(tab)
  expect tab.texts(css(".story h2")) == [name]
}
