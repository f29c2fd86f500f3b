import test_tabs { BrowserTab, css, wait }
import ../helpers {
  card_count, click_square, medals, open_game, open_with, own_names, reload, take_solution, verdict,
}
import ../rules/helpers as samples { newt, newt_cards, padded_newt, unsolved_lizard }
import ../rules/levels { chameleon }

with test_tabs

test "a copy of the chameleon has its cards but no medal, and nothing done to it reaches the original" {
  set_time_limit(120s)
  tab = open_game()
  tab.click("Chameleon")
  take_solution(tab)
  tab.press_in("Timeline", "end")
  expect not tab.is_visible("Edit") and not tab.is_visible("Delete")
  for button in ["Copy", "Add a cut"] { tab.click(button) }
  tab.type("Cut 4", "lower hind leg")
  tab.click("Play it")
  expect own_names(tab) == ["Chameleon copy"] and card_count(tab) == "6 of 8"
  expect tab.is_visible("Not solved yet") and tab.is_visible("Edit") and medals(tab) == "★"
  tab.press_in("Timeline", "end")
  expect tab.count(css(".stages .passed")) == 4
  expect verdict(tab) == "The lower hind leg didn't heal: 3 cells outside the shape."
  for (column, row) in [(4, 3), (5, 2), (5, 4)] {
    click_square(tab, chameleon, column - 1, row - 1)
    expect tab.texts(css(".inspector h3")) == ["This cell is outside the shape"]
    expect tab.count(css(".blamed")) > 0
  }

  for button in ["Delete", "Delete it"] { tab.click(button) }
  reload(tab)
  tab.click(css(".levels .name", text: "Chameleon"))
  expect own_names(tab).is_empty() and medals(tab) == "★" and card_count(tab) == "6 of 8"
  expect tab.count(css(".stages li")) == 4
}

test "a deletion can be declined, and another tab that has the lizard open lets go of it" {
  one = open_with([unsolved_lizard(newt, newt_cards), padded_newt()])
  other = open_game()
  if each(true, false) { other.click("Edit") }
  for button in ["Delete", "Keep it"] { one.click(button) }
  expect own_names(one) == ["Newt", "Newt"] and medals(one) == "★"
  for button in ["Delete", "Delete it"] { one.click(button) }
  wait(1s)
  for tab in [one, other] {
    expect own_names(tab) == ["Newt"] and medals(tab) == ""
    expect tab.texts(css(".story h2")) == ["Hatchling"] and card_count(tab) == "2 of 4"
  }
}

test "winning the last of the nine invites the player to draw" {
  tab = open_game()
  tab.click("Komodo dragon")
  take_solution(tab)
  tab.press_in("Timeline", "end")
  tab.click("Draw your own")
  expect own_names(tab) == ["My lizard"] and tab.is_visible("It has no trunk.")
}
