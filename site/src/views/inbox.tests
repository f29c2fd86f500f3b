import test_tabs { css, open_tab }
import ../helpers {
  card_count, click_in_dish, friend_at, medals, open_game, open_with, own_names, paint, reload,
  save_in, shared_address, take_solution, verdict,
}
import ../rules/design { Design }
import ../rules/helpers as samples { drawing_of, newt, newt_cards, padded_newt }
import ../rules/level { Allowance }
import ../rules/link { spell }

with test_tabs

test "a friend starts with nothing, earns a medal and a star, and comes back to them by the link" {
  set_time_limit(120s)
  address = shared_address(open_with([padded_newt()]))
  friend = friend_at(address)
  expect friend.texts(css(".story h2")) == ["Newt"] and friend.address() == "/"
  expect card_count(friend) == "0 of 4"
    and medals(friend) == ""
    and friend.count(css(".failed")) == 0
  take_solution(friend)
  for button in ["Add a card", "Card 4: color", "A pink cell"] { friend.click(button) }
  friend.type("Card 4: action", "Die")
  friend.press_in("Timeline", "end")
  expect medals(friend) == "✓"
  for button in ["Remove card 4", "Hint", "All but its last card"] { friend.click(button) }
  friend.press_in("Timeline", "end")
  expect medals(friend) == "★" and friend.is_visible("★ for 3 cards")
  expect friend.has_text(css(".triumph"), "beats its maker's solution")
  friend.click("Gecko")
  friend.visit(address)
  expect own_names(friend) == ["Newt"] and card_count(friend) == "2 of 4" and medals(friend) == "★"
}

test "a received lizard is passed on unchanged, and only a copy of it can be edited" {
  address = shared_address(open_with([padded_newt()]))
  friend = friend_at(address)
  expect shared_address(friend) == address and not friend.is_visible("Edit")
  for button in ["Copy", "Play it"] { friend.click(button) }
  expect friend.is_visible("Edit") and friend.is_visible("Not solved yet")
  expect own_names(friend) == ["Newt", "Newt copy"]
}

test "a changed lizard arrives as a second one, and old links outlast the maker's edits" {
  set_time_limit(120s)
  maker = open_with([padded_newt()])
  first = shared_address(maker)
  for button in ["Edit", "Add a cut"] { maker.click(button) }
  maker.type("Cut 2", "tail tip")
  maker.click("Play it")
  second = shared_address(maker)
  maker.click("Edit")
  paint(maker, "head", (4, 0))
  for button in ["Play it", "Give it up", "Share"] { maker.click(button) }
  expect maker.has_text(css("dialog"), "Solve it first.")
  friend = friend_at(first)
  take_solution(friend)
  friend.press_in("Timeline", "end")
  friend.visit(second)
  expect own_names(friend) == ["Newt", "Newt"] and medals(friend) == "★"
  expect card_count(friend) == "0 of 4" and friend.count(css(".stages li")) == 3
  expect friend.count(css("[aria-selected=true] .medal")) == 0
}

test "a deleted lizard stays away after a reload, and its link brings it back afresh" {
  address = "/#{spell(newt, newt_cards)}"
  friend = friend_at(address)
  for button in ["Add a card", "Delete", "Delete it"] { friend.click(button) }
  reload(friend)
  expect own_names(friend).is_empty()
  friend.visit(address)
  expect own_names(friend) == ["Newt"] and card_count(friend) == "0 of 4"
}

test "a bad link is refused in plain words, and changes nothing" {
  set_time_limit(120s)
  good = spell(newt, newt_cards)
  (link, words) = each(
    (
      Text(good[..good.size / 2]),
      "It can't be read. Part of it may be missing, so ask for it again.",
    ),
    (spell(newt, newt_cards[..1]), "Its solution doesn't pass the test, so it may be impossible."),
    (
      spell(Design { ..newt, allowance: Allowance { ..newt.allowance, cards: 2 } }, newt_cards),
      "Its solution uses more than its own limits allow.",
    ),
    (
      spell(Design { ..newt, drawing: drawing_of("ut#hhhhhhhhhhhh", 2, 0) }, newt_cards),
      "Its lizard breaks the rules. The drawing is larger than 14 by 7.",
    ),
  )
  first = open_with([padded_newt()])
  before = save_in(first)
  tab = open_tab("/#{link}")
  expect tab.texts(css("[role=alert] p")) == ["That link wasn't opened. {words}"]
  expect save_in(tab) == before
  for button in ["Add a card", "Dismiss"] { tab.click(button) }
  expect card_count(tab) == "4 of 4" and tab.count(css(".refusal")) == 0
}

test "the largest lizard reaches a friend with its name letter for letter" {
  set_time_limit(180s)
  name = `<b>Zoë</b> & "Rex" #1? 100% 🦎`
  maker = open_game()
  maker.click("Komodo dragon")
  take_solution(maker)
  for button in ["Copy", "Add a cut", "Add a cut"] { maker.click(button) }
  maker.type("Name", name)
  expect maker.is_visible("The dish is 16 by 9.")
  maker.click("Play it")
  for _ in 0..5 { maker.click("Add a card") }
  maker.press_in("Timeline", "end")
  friend = friend_at(shared_address(maker))
  expect friend.texts(css(".story h2")) == [name] and own_names(friend) == [name]
  expect friend.count(css(".stages li")) == 6 and friend.is_visible("★ for 14 cards")
  friend.click("Add a card")
  click_in_dish(friend, (16, 9), 14, 4)
  expect verdict(friend) == "It stopped growing with 37 cells missing."
  expect friend.texts(css(".inspector h3")) == ["A cell is missing here"]
}

test "the gecko's cuts have short names, and a copy's or a received one's have full names" {
  set_time_limit(120s)
  short: List<Text> = ["Grow", "Heal the tail", "Heal the hind leg", "Heal the front leg"]
  full: List<Text> = [
    "Grow",
    "Heal the tail",
    "Heal the upper hind leg",
    "Heal the lower front leg",
  ]
  tab = open_game()
  tab.click("Gecko")
  expect tab.texts(css(".stages li")) == short
  address = shared_address(tab)
  for button in ["Copy", "Play it"] { tab.click(button) }
  expect tab.texts(css(".stages li")) == full and tab.is_visible("Edit")
  tab.visit(address)
  expect own_names(tab) == ["Gecko copy", "Gecko"] and tab.texts(css(".stages li")) == full
  expect tab.is_visible("★ for 6 cards") and card_count(tab) == "0 of 10"
  expect not tab.is_visible("Edit")
}
