import test_tabs { css }
import ../helpers { card_count, earlier_stacks, medals, open_game, paint }
import ../rules/levels { levels }

with test_tabs

test "each level's solution wins a star, needs its last card and has none that's idle" {
  set_time_limit(120s)
  tab = open_game()
  for level in levels {
    tab.click(level.name)
    for (offer, wins) in [("All but its last card", false), ("The whole solution", true)] {
      tab.click("Hint")
      tab.click(offer)
      tab.press_in("Timeline", "end")
      expect tab.is_visible("It regrows!") == wins
      expect tab.count(css(".idle, .clear")) == 0
    }
  }

  expect medals(tab) == "★★★★★★★★★"
}

test "the rules open and close" {
  tab = open_game()
  tab.click("How to play")
  expect tab.is_visible("Each generation") and tab.is_visible("Idle cards")
  tab.press("escape")
  expect not tab.is_visible("Each generation")
}

test "all but the last card of a solution of one card is none, and the star stays" {
  set_time_limit(120s)
  tab = open_game()
  tab.click("Draw a lizard")
  paint(tab, "trunk", (7, 3))
  paint(tab, "tail", (6, 3))
  for button in ["Play it", "Add a card", "Card 1: left daughter", "A yellow daughter"] {
    tab.click(button)
  }

  tab.press_in("Timeline", "end")
  tab.click("Hint")
  expect tab.is_visible("It has been solved with 1 card.")
  tab.click("All but its last card")
  expect card_count(tab) == "0 of 14" and medals(tab) == "★" and tab.is_visible("★ for 1 card")
  expect earlier_stacks(tab) == ["Bring back stack 1 (1 card)"]
}
