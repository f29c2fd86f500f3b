import test_tabs { BrowserTab, css, wait }
import ../helpers { click_square, finish_hatchling, open_game, verdict }
import ../rules/dish { Square }
import ../rules/snip { snip_at }
import ../rules/trial { Trial }

with test_tabs

fn holding_scissors() -> BrowserTab {
  tab = open_game()
  finish_hatchling(tab)
  tab.press_in("Timeline", "end")
  tab.click("Take the scissors")
  tab
}

test "a winner can snip again and again, and a wound that's too deep costs nothing" {
  tab = holding_scissors()
  click_square(tab, 0, 4, 2)
  wait(3s)
  expect verdict(tab) == "The chosen piece didn't heal: 5 cells missing."
  expect tab.texts(css(".medal")) == ["★"]
  click_square(tab, 0, 2, 2)
  wait(3s)
  expect verdict(tab) == "The chosen piece grew back, cell for cell."
}

test "the keyboard can snip too" {
  tab = holding_scissors()
  for _ in 0..3 { tab.press_in(css(".dish"), "left") }
  tab.press("enter")
  expect verdict(tab) == "Snip! It has lost its chosen piece."
}

test "clicks inspect again once the scissors are down, the cards change or the test restarts" {
  tab = holding_scissors()
  tab.click(each("Put the scissors down", "Add a card", "Run the test"))
  click_square(tab, 0, 2, 2)
  expect tab.texts(css(".inspector h3")).size == 1 and tab.count(css(".stages li")) == 3
  expect tab.is_visible("Close the inspector")
}

test "a gap that a player's own cut has left shows its cards when it's clicked" {
  tab = holding_scissors()
  click_square(tab, 0, 4, 2)
  wait(3s)
  click_square(tab, 0, 6, 2)
  expect verdict(tab) == "The chosen piece didn't heal: 5 cells missing."
  expect tab.texts(css(".events span"))
    == ["Snipped off", "Born blue by card 2", "Born pink by card 1", "The first cell"]
}

test "every wrong square can be traced, whether or not the player still holds the scissors" {
  set_time_limit(120s)
  (skink, middle) = (levels[4], Square { x: 4, y: 3 })
  cut = snip_at(skink.silhouette, middle) else panic("the middle is in the body")
  ending = Trial(skink.solution, skink.silhouette, skink.cuts() + [cut]).stages[4].last()
  wrong = ending.squares().filter(square => skink.silhouette.fault_at(ending, square) is not none)
  expect wrong.size == 12
  tab = open_game()
  for button in ["Skink", "Hint", "The whole solution"] { tab.click(button) }
  tab.press_in("Timeline", "end")
  tab.click("Take the scissors")
  click_square(tab, 4, middle.x, middle.y)
  tab.press_in("Timeline", "end")
  if each(true, false) { tab.click("Put the scissors down") }
  for square in wrong {
    click_square(tab, 4, square.x, square.y)
    is_gap = ending.at(square) is none
    expect tab.texts(css(".inspector h3"))
      == [if is_gap { "A cell is missing here" } else { "This cell is outside the shape" }]
    expect tab.texts(css(".events span")).last() == "The first cell"
  }
}

test "a player who aims the scissors with the arrow keys is told how to cut" {
  tab = holding_scissors()
  tab.press_in(css(".dish"), "left")
  expect tab.has_text(css(".inspector"), "Enter")
  tab.click("Cut here (Enter)")
  expect verdict(tab) == "The chosen piece didn't heal: 5 cells missing."
}

test "the inspector offers a cut just where Enter would make one" {
  tab = holding_scissors()
  (presses, is_armed, can_cut) = each((3, true, true), (5, true, false), (3, false, false))
  if not is_armed { tab.click("Put the scissors down") }
  for _ in 0..presses { tab.press_in(css(".dish"), "left") }
  expect tab.has_text(css(".inspector"), "Enter") == can_cut
  tab.press("enter")
  expect verdict(tab).starts_with("Snip!") == can_cut
}
