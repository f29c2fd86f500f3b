import test_tabs { css }
import ../helpers { medals, open_game }
import ../rules/levels { levels }

with test_tabs

test "each level's solution wins a star, needs its last card and has none that's idle" {
  set_time_limit(120s)
  tab = open_game()
  for level in levels {
    tab.click(level.name)
    for (offer, wins) in [("All but its last card", false), ("The whole solution", true)] {
      tab.click("Hint")
      tab.click(offer)
      tab.press_in("Timeline", "end")
      expect tab.is_visible("It regrows!") == wins
      expect tab.count(css(".idle, .clear")) == 0
    }
  }

  expect medals(tab) == "★★★★★★★★★"
}

test "the rules open and close" {
  tab = open_game()
  tab.click("How to play")
  expect tab.is_visible("Each generation") and tab.is_visible("Idle cards")
  tab.press("escape")
  expect not tab.is_visible("Each generation")
}
