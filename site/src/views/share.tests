import test_tabs { css, wait }
import ../helpers { medals, open_game, open_with, own_names, paint, reload }
import ../rules/helpers as samples { newt, newt_cards, solved_newt, unsolved_lizard }
import ../rules/link { read_link }

with test_tabs

test "a lizard is shared once it's solved, by a link to this page that can be copied" {
  tab = open_with([unsolved_lizard(newt, newt_cards)])
  tab.click("Share")
  expect tab.has_text(css("dialog"), "Solve it first.") and not tab.is_visible("Copy the link")
  tab.click("Close")
  tab.press_in("Timeline", "end")
  reload(tab)
  for button in ["Share", "Copy the link"] { tab.click(button) }
  link = tab.value("Link")
  expect tab.copied() == link and tab.is_visible("Copied.") and link.starts_with("http")
  puzzle = read_link(link.cut_text("/#").1 else "")
  expect puzzle.design == newt and puzzle.solution == newt_cards
}

test "Share and the question about a medal close when another tab deletes their lizard" {
  set_time_limit(120s)
  tab = open_with([solved_newt("Eft"), solved_newt()])
  if each(true, false) {
    tab.click("Share")
  } else {
    tab.click("Edit")
    paint(tab, "head", (4, 0))
    tab.click("Play it")
  }

  expect tab.has_text(css("dialog"), "Newt")
  other = open_game()
  for button in ["Delete", "Delete it"] { other.click(button) }
  wait(250ms)
  expect tab.count(css("dialog")) == 0
  expect own_names(tab) == ["Eft"] and medals(tab) == "★"
}

test "Share stays open, with the same link, when another lizard is deleted" {
  set_time_limit(120s)
  tab = open_with([solved_newt("Eft"), solved_newt()])
  tab.click("Share")
  link = tab.value("Link")
  other = open_game()
  for button in [css(".levels .name", text: "Eft")[..], "Delete", "Delete it"] {
    other.click(button)
  }

  wait(250ms)
  expect tab.texts(css("dialog h2")) == ["Share Newt"] and tab.value("Link") == link
}
