import json
import test_tabs { BrowserTab, css, wait }
import ../helpers {
  card_count, click_in_dish, click_square, finish_hatchling, friend_at, idle_labels, medals,
  open_and_win, open_game, reload, shared_address, take_solution, verdict,
}
import ../rules/card { Card }
import ../rules/collection { Collection }
import ../rules/dish { Square }
import ../rules/helpers as samples {
  card_a, card_b, guarded_cards, idle_in_turn, pink_dies, solved_newt,
}
import ../rules/level { Level }
import ../rules/levels { hatchling, komodo, skink }
import ../rules/notation { read_card }
import ../rules/progress { Progress }
import ../rules/snip { snip_at }
import ../rules/trial { Trial }

with test_tabs

fn holding_scissors() -> BrowserTab {
  tab = open_game()
  finish_hatchling(tab)
  tab.press_in("Timeline", "end")
  tab.click("Take the scissors")
  tab
}

test "a winner can snip again and again, and a wound that's too deep costs nothing" {
  tab = holding_scissors()
  click_square(tab, hatchling, 4, 2)
  wait(3s)
  expect verdict(tab) == "The chosen piece didn't heal: 5 cells missing."
  expect medals(tab) == "★"
  click_square(tab, hatchling, 2, 2)
  wait(3s)
  expect verdict(tab) == "The chosen piece grew back, cell for cell."
}

test "the keyboard can snip too" {
  tab = holding_scissors()
  for _ in 0..3 { tab.press_in(css(".dish"), "left") }
  tab.press("enter")
  expect verdict(tab) == "Snip! It has lost its chosen piece."
}

test "clicks inspect again once the scissors are down, the cards change or the test restarts" {
  tab = holding_scissors()
  tab.click(each("Put the scissors down", "Add a card", "Run the test"))
  click_square(tab, hatchling, 2, 2)
  expect tab.texts(css(".inspector h3")).size == 1 and tab.count(css(".stages li")) == 3
  expect tab.is_visible("Close the inspector")
}

test "a gap that a player's own cut has left shows its cards when it's clicked" {
  tab = holding_scissors()
  click_square(tab, hatchling, 4, 2)
  wait(3s)
  click_square(tab, hatchling, 6, 2)
  expect verdict(tab) == "The chosen piece didn't heal: 5 cells missing."
  expect tab.texts(css(".events span"))
    == ["Snipped off", "Born blue by card 2", "Born pink by card 1", "The first cell"]
}

test "every wrong square can be traced, whether or not the player still holds the scissors" {
  set_time_limit(120s)
  middle = Square { x: 4, y: 3 }
  cut = snip_at(skink.silhouette, middle) else panic("the middle is in the body")
  ending = Trial(skink.solution, skink.silhouette, skink.cuts() + [cut]).stages[4].last()
  wrong = ending.squares().filter(square => skink.silhouette.fault_at(ending, square) is not none)
  expect wrong.size == 12
  tab = open_game()
  tab.click("Skink")
  take_solution(tab)
  tab.press_in("Timeline", "end")
  tab.click("Take the scissors")
  click_square(tab, skink, middle.x, middle.y)
  tab.press_in("Timeline", "end")
  if each(true, false) { tab.click("Put the scissors down") }
  for square in wrong {
    click_square(tab, skink, square.x, square.y)
    is_gap = ending.at(square) is none
    expect tab.texts(css(".inspector h3"))
      == [if is_gap { "A cell is missing here" } else { "This cell is outside the shape" }]
    expect tab.texts(css(".events span")).last() == "The first cell"
  }
}

test "a player who aims the scissors with the arrow keys is told how to cut" {
  tab = holding_scissors()
  tab.press_in(css(".dish"), "left")
  expect tab.has_text(css(".inspector"), "Enter")
  tab.click("Cut here (Enter)")
  expect verdict(tab) == "The chosen piece didn't heal: 5 cells missing."
}

test "the inspector offers a cut just where Enter would make one" {
  tab = holding_scissors()
  (presses, is_armed, can_cut) = each((3, true, true), (5, true, false), (3, false, false))
  if not is_armed { tab.click("Put the scissors down") }
  for _ in 0..presses { tab.press_in(css(".dish"), "left") }
  expect tab.has_text(css(".inspector"), "Enter") == can_cut
  tab.press("enter")
  expect verdict(tab).starts_with("Snip!") == can_cut
}

// The page's own claim ties the cards on show to the saved ones, so these read the save.
fn saved_cards(tab: BrowserTab, level: Level) -> List<Card> {
  json.decode<Progress>(tab.stored(:local, "progress") else "").cards_for(level)
}

fn saved_newt_cards(tab: BrowserTab) -> List<Card> {
  lizards = json.decode<Collection>(tab.stored(:local, "lizards") else "").lizards.values()
  expect lizards.size == 1
  lizards[0].cards
}

// The hint's solution, and a fourth card on which green dies.
fn padded_hatchling() -> BrowserTab {
  tab = open_game()
  take_solution(tab)
  for button in ["Add a card", "Card 4: color", "A green cell"] { tab.click(button) }
  tab.type("Card 4: action", "Die")
  tab
}

test "removing an idle card earns the star at once, and both outlast a reload" {
  tab = padded_hatchling()
  expect idle_labels(tab).is_empty() and tab.count(css(".clear")) == 0
  tab.click("Run the test")
  wait(15s)
  expect medals(tab) == "✓" and idle_labels(tab) == ["4: Idle"] and card_count(tab) == "4 of 4"
  tab.click("Remove 1 idle card")
  expect tab.is_visible("It passed the test with 3 cards. That earns a star.")
  expect medals(tab) == "★" and tab.count(css(".idle, .clear")) == 0
  reload(tab)
  expect medals(tab) == "★" and card_count(tab) == "3 of 4"
  expect saved_cards(tab, hatchling) == hatchling.solution
}

test "one Undo brings the idle card back and leaves the star, and nothing is set aside" {
  tab = padded_hatchling()
  tab.press_in("Timeline", "end")
  tab.click("Remove 1 idle card")
  tab.click("Undo")
  expect saved_cards(tab, hatchling) == hatchling.solution + [read_card("???/?G?/??? die")]
  expect medals(tab) == "★" and not tab.is_visible("Earlier stacks")
  expect tab.is_visible("Remove 1 idle card")
}

test "a maker's target, hint and new links follow the shorter stack, and a friend's target stays" {
  set_time_limit(120s)
  (padded, short) = ([pink_dies, card_a, pink_dies, card_b], [card_a, card_b].map(read_card))
  maker = open_and_win(padded.map(read_card))
  expect maker.is_visible("★ for 4 cards") and idle_labels(maker) == ["1: Idle", "3: Idle"]
  old_address = shared_address(maker)
  maker.click("Remove 2 idle cards")
  expect saved_newt_cards(maker) == short and maker.is_visible("★ for 2 cards")
  new_address = shared_address(maker)
  maker.click("Undo")
  expect saved_newt_cards(maker) == padded.map(read_card) and maker.is_visible("★ for 2 cards")
  expect not maker.is_visible("Earlier stacks")
  take_solution(maker)
  expect saved_newt_cards(maker) == short

  is_old = each(true, false)
  friend = friend_at(if is_old { old_address } else { new_address })
  take_solution(friend)
  if is_old {
    friend.press_in("Timeline", "end")
    friend.click("Remove 2 idle cards")
    expect friend.is_visible("★ for 4 cards") and shared_address(friend) == old_address
  } else {
    expect friend.is_visible("★ for 2 cards")
  }

  expect saved_newt_cards(friend) == short
}

test "the button keeps a card that heals or recolors, and an idle one that the win needs" {
  set_time_limit(120s)
  heals = ["???/?G_/??? divide .../Y.B/...", card_b, "???/?G?/??? divide .../Y../..."]
  (kept, extra) = each(
    (heals.map(read_card), pink_dies),
    ([card_a, card_b].map(read_card), "???/?B?/??? become B"),
    ([card_a, card_b, "???/?B?/??? become P"].map(read_card), "???/?G?/??? die"),
    (guarded_cards, pink_dies),
  )
  tab = open_and_win(kept + [read_card(extra)])
  tab.click("Remove 1 idle card")
  expect saved_newt_cards(tab) == kept and tab.is_visible("★ for {kept.size} cards")
  expect tab.is_visible("It regrows!") and tab.count(css(".clear")) == 0
}

test "a full stack is cleared by the keyboard, and the button fits a laptop and a phone" {
  set_time_limit(120s)
  (width, height) = each((1280, 720), (320, 740))
  tab = open_game()
  tab.resize(width, height)
  tab.click("Komodo dragon")
  take_solution(tab)
  for _ in 0..5 { tab.click("Add a card") }
  tab.press_in("Timeline", "end")
  wait(1s)
  expect medals(tab) == "✓" and idle_labels(tab) == List.filled_by(5, i => "{i + 10}: Idle")
  tab.press("tab")
  expect tab.is_focused("Remove 5 idle cards") and not tab.overflows_horizontally(css("html"))
  box = tab.bounding_box(if width == 1280 { css(".triumph") } else { css(".clear") })
  expect box.y >= 0.0 and box.y + box.height <= F64(height)
  tab.press("enter")
  expect saved_cards(tab, komodo) == komodo.solution and medals(tab) == "★"
  expect tab.is_focused(css(".inspector"))
  tab.press("ctrl+z")
  expect card_count(tab) == "14 of 14"
}

test "a card that only the player's own cut uses is idle, and the win returns without it" {
  // The second card regrows the trunk, which the test never cuts.
  tab = open_and_win([card_a, "???/?Y_/??? divide .../..G/...", card_b].map(read_card))
  tab.click("Take the scissors")
  click_in_dish(tab, (6, 3), 3, 1)
  wait(5s)
  expect verdict(tab) == "The chosen piece grew back, cell for cell."
  expect idle_labels(tab) == ["2: Idle"]
  tab.click("Remove 1 idle card")
  expect verdict(tab) == "The tail grew back, cell for cell." and tab.is_visible("★ for 2 cards")
}

test "a tab that missed another's edit doesn't clear its own cards over it" {
  tab = padded_hatchling()
  tab.click("Remove card 1")
  theirs = tab.stored(:local, "progress")
  tab.click("Undo")
  tab.press_in("Timeline", "end")
  tab.store(:local, "progress", theirs, is_heard: false)
  tab.click("Remove 1 idle card")
  reload(tab)
  expect saved_cards(tab, hatchling) == hatchling.solution[1..] + [read_card("???/?G?/??? die")]
}

test "a double click removes just the card that was labeled idle, and a later click the next" {
  set_time_limit(120s)
  tab = open_and_win(idle_in_turn, solved_newt().design)
  expect idle_labels(tab) == ["4: Idle"]
  tab.double_click("Remove 1 idle card")
  expect saved_newt_cards(tab) == idle_in_turn[..3] + idle_in_turn[4..]
  tab.click("Undo")
  expect saved_newt_cards(tab) == idle_in_turn
  tab.click("Remove 1 idle card")
  wait(2s)
  tab.click("Remove 1 idle card")
  expect saved_newt_cards(tab) == idle_in_turn[1..3] + idle_in_turn[4..]
}
