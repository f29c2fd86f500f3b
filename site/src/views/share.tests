import test_tabs { css }
import ../helpers { open_with, reload }
import ../rules/helpers as samples { newt, newt_cards, unsolved_lizard }
import ../rules/link { read_link }

with test_tabs

test "a lizard is shared once it's solved, by a link to this page that can be copied" {
  tab = open_with([unsolved_lizard(newt, newt_cards)])
  tab.click("Share")
  expect tab.has_text(css("dialog"), "Solve it first.") and not tab.is_visible("Copy the link")
  tab.click("Close")
  tab.press_in("Timeline", "end")
  reload(tab)
  for button in ["Share", "Copy the link"] { tab.click(button) }
  link = tab.value("Link")
  expect tab.copied() == link and tab.is_visible("Copied.") and link.starts_with("http")
  puzzle = read_link(link.cut_text("/#").1 else "")
  expect puzzle.design == newt and puzzle.solution == newt_cards
}
