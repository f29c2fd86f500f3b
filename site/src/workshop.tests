import test_tabs { BrowserTab, css, wait }
import ./helpers {
  card_count, click_in_dish, earlier_stacks, is_in_window, medals, open_game, open_with, own_names,
  paint, reload, save_of, shared_address, verdict,
}
import ./rules/lizard { Lizard }
import ./rules/helpers as samples {
  drawing_of, newt, newt_cards, padded_newt, solved_newt, unsolved_lizard,
}

with test_tabs

fn lengthened(take lizard: Lizard) -> Lizard {
  lizard.redraw(copy lizard.design, Design { ..lizard.design, drawing: drawing_of("ut#hh", 2, 0) })
  lizard
}

test "a newt is drawn, limited and solved, and keeps its star after a reload" {
  set_time_limit(120s)
  tab = open_game()
  tab.click("Draw a lizard")
  for i, brush in ["tail tip", "tail", "trunk", "head"] { paint(tab, brush, (9 + i, 6)) }
  paint(tab, "first cell", (11, 6))
  tab.type("Name", "Newt")
  tab.type("Card limit", "4 cards")
  tab.click("Play it")
  expect tab.is_visible("Not solved yet")
    and tab.texts(css(".stages li")) == ["Grow", "Heal the tail"]
  for button in [
    "Add a card", "Card 1: left daughter", "A yellow daughter", "Card 1: right daughter",
    "A blue daughter", "Add a card", "Card 2: left daughter", "A blue daughter", "Add a card",
    "Card 3: color", "A pink cell",
  ] {
    tab.click(button)
  }

  tab.type("Card 3: action", "Die")
  tab.click("Run the test")
  wait(6s)
  expect tab.is_visible("It regrows!")
  reload(tab)
  expect tab.texts(css(".story h2")) == ["Newt"] and tab.is_visible("★ for 3 cards")
  expect medals(tab) == "★" and card_count(tab) == "3 of 4"
}

test "a second cut keeps the medal, and a longer head costs it" {
  set_time_limit(120s)
  tab = open_with([padded_newt()])
  for button in ["Edit", "Add a cut"] { tab.click(button) }
  tab.type("Cut 2", "tail tip")
  tab.click("Play it")
  expect medals(tab) == "★" and earlier_stacks(tab).is_empty()
  expect tab.texts(css(".stages li")) == ["Grow", "Heal the tail", "Heal the tail tip"]
  tab.click("Edit")
  paint(tab, "head", (4, 0))
  if each(true, false) { reload(tab) }
  for button in [each("Play it", "Gecko"), "Give it up"] { tab.click(button) }
  tab.click(css(".levels .name", text: "Newt"))
  expect verdict(tab) == "It stopped growing with 1 cell missing."
  click_in_dish(tab, (7, 3), 5, 1)
  expect tab.texts(css(".inspector h3")) == ["A cell is missing here"]
  expect medals(tab) == "" and earlier_stacks(tab) == ["Bring back stack 1 (3 cards)"]
}

test "forbidden cards wait under Earlier stacks until they're allowed again" {
  set_time_limit(120s)
  tab = open_with([padded_newt()])
  for button in ["Edit", "pink", "Play it", "Give it up"] { tab.click(button) }
  expect card_count(tab) == "0 of 4" and medals(tab) == ""
  tab.click("Earlier stacks")
  expect tab.is_disabled("Stack 1 (3 cards) isn't allowed now")
  tab.press("escape")
  for button in ["Edit", "pink", "Play it", "Earlier stacks", "Bring back stack 1 (3 cards)"] {
    tab.click(button)
  }

  expect card_count(tab) == "3 of 4" and medals(tab) == ""
  tab.click("Run the test")
  wait(6s)
  expect medals(tab) == "★"
}

test "a change that's undone before leaving costs nothing, and Undo leaves the name alone" {
  tab = open_with([padded_newt()])
  for button in ["Edit", "yellow"] { tab.click(button) }
  tab.type("Name", "Eft")
  expect medals(tab) == "" and tab.has_text(css(".standing"), "Your solution no longer wins it.")
  tab.click("Undo")
  expect tab.texts(css(".standing")) == ["It's ready to play."]
  tab.click("Play it")
  expect medals(tab) == "★" and card_count(tab) == "3 of 4" and earlier_stacks(tab).is_empty()
  expect tab.texts(css(".story h2")) == ["Eft"]
}

test "a draft lists all that's wrong, can't be played, and outlasts a reload" {
  tab = open_game()
  tab.click("Draw a lizard")
  for (brush, x) in [("tail", 0), ("trunk", 1), ("head", 3), ("first cell", 0)] {
    paint(tab, brush, (x, 2))
  }

  tab.type("Cut 1", "upper front leg")
  if each(true, false) { tab.click("Egg") }
  reload(tab)
  tab.click(css(".levels .name", text: "My lizard"))
  expect tab.texts(css(".problems li")) == [
    "The body is in 2 pieces.",
    "The first cell is on the tail. Put it on the trunk, or outside the body.",
    "Cut 1, the upper front leg, takes nothing.",
  ]
  expect tab.is_disabled("Play it") and not tab.is_visible("Run the test")
}

test "the form keeps to a name of 1 to 30 characters, green, and one to five cuts" {
  tab = open_with([padded_newt()])
  tab.click("Edit")
  tab.type("Name", each("", "n".repeat(31)[..]))
  expect tab.texts(css("[role=alert]"))
    == ["A name has 1 to 30 characters, so it's still called Newt."]
  expect tab.is_disabled("green") and tab.is_disabled("Remove cut 1")
  for _ in 0..4 { tab.click("Add a cut") }
  expect not tab.is_visible("Add a cut")
  tab.type("Cut 3", "tail tip")
  for button in ["Remove cut 2", "Cards may be mirrored", "Play it"] { tab.click(button) }
  expect tab.texts(css(".stages li"))[1..]
    == ["Heal the tail", "Heal the tail tip", "Heal the tail", "Heal the tail"]
  expect tab.texts(css(".story h2")) == ["Newt"] and tab.count(css(".mirror")) == 0
}

test "a tab that's playing follows another's drawing, down to a smaller dish" {
  set_time_limit(120s)
  drawer = open_with([padded_newt()])
  player = open_game()
  player.press_in("Timeline", "end")
  click_in_dish(player, (6, 3), 5, 1)
  drawer.click("Edit")
  paint(drawer, "eraser", (3, 0))
  wait(1s)
  expect player.is_visible("The dish is 5 by 3.") and medals(player) == ""
  for button in ["Play it", "Give it up"] { drawer.click(button) }
  wait(1s)
  expect verdict(player) == "It stopped growing with 1 cell outside the shape."
  expect medals(player) == "" and earlier_stacks(player) == ["Bring back stack 1 (3 cards)"]
}

test "two tabs draw on one lizard, and neither can undo the other's stroke" {
  set_time_limit(120s)
  one = open_with([padded_newt()])
  other = open_game()
  for tab in [one, other] { tab.click("Edit") }
  paint(one, "head", (4, 0))
  wait(1s)
  paint(other, "trunk", (2, 1))
  wait(1s)
  expect one.is_visible("The dish is 7 by 4.") and one.is_disabled("Undo")
  other.click("Undo")
  expect other.is_visible("The dish is 7 by 3.") and other.is_disabled("Undo")
}

test "a board that opened for another tab's drawing outlasts it only if this tab has drawn too" {
  set_time_limit(120s)
  drawer = open_with([solved_newt()])
  other = open_game()
  for button in ["Edit", "Add a cut"] { drawer.click(button) }
  wait(1s)
  has_drawn = each(true, false)
  if has_drawn { other.click("Add a cut") }
  wait(1s)
  drawer.click("Play it")
  wait(1s)
  expect other.is_visible("Play it") == has_drawn and other.is_visible("Edit") != has_drawn
}

test "whatever a tab does first after missing an edit, it wins nothing and the edit stays" {
  set_time_limit(180s)
  var longer = lengthened(padded_newt())
  longer.give_up(newt_cards)
  longer.leave_drawing()
  tab = open_with([unsolved_lizard(newt, newt_cards)])
  move = each("win", "paint", "rename")
  if move != "win" { tab.click("Edit") }
  tab.store(:local, "lizards", save_of([longer]), is_heard: false)
  match move {
    "win" => tab.press_in("Timeline", "end")
    "paint" => paint(tab, "trunk", (2, 1))
    else => tab.press_in("Name", "x")
  }

  if move != "win" {
    expect tab.is_disabled("Undo")
    tab.click("Play it")
  }

  wait(1s)
  expect verdict(tab) == "It stopped growing with 1 cell missing." and medals(tab) == ""
  expect tab.stored(:local, "lizards") == save_of([longer])
}

test "on the drawing board, the keys for Undo and Redo reach the drawing and never the cards" {
  set_time_limit(120s)
  tab = open_with([solved_newt()])
  for button in ["Remove card 2", "Edit", "Add a cut"] { tab.click(button) }
  for (keys, cuts) in [("ctrl+z", 1), ("ctrl+z", 1), ("ctrl+shift+z", 2)] {
    tab.press(keys)
    expect tab.count(css(".cut")) == cuts
  }

  tab.click("Play it")
  expect card_count(tab) == "1 of 6" and medals(tab) == "★"
  expect tab.is_disabled("Undo") and tab.is_disabled("Redo")
}

test "Ctrl+Z in the name's field doesn't take back a stroke" {
  tab = open_with([padded_newt()])
  tab.click("Edit")
  paint(tab, "head", (4, 0))
  tab.press_in("Name", "ctrl+z")
  expect tab.is_visible("The dish is 7 by 3.")
}

test "a save from before there were own lizards loses nothing as they come and go" {
  set_time_limit(120s)
  card = `{"color":"green","picture":["anything","anything","anything","anything","anything",`
    + `"anything","anything","empty"],"action":"die","is_mirrored":false}`
  work = `"stacks":{"egg":[`
    + card
    + `]},"earlier_stacks":{"egg":[[`
    + card
    + ","
    + card
    + `]]},"fewest_cards":{"hatchling":3,"egg":6}}`
  tab = open_game()
  tab.store(:local, "progress", `{"open_level":"egg",` + work)
  reload(tab)
  expect card_count(tab) == "1 of 8" and earlier_stacks(tab) == ["Bring back stack 1 (2 cards)"]
  for button in ["Copy", "pink", "Play it", "Add a card", "Delete", "Delete it"] {
    tab.click(button)
  }

  expect medals(tab) == "★✓"
  expect tab.stored(:local, "progress") == `{"open_level":"egg",` + work
  reload(tab)
  expect tab.texts(css(".story h2")) == ["Hatchling"]
}

test "random clicking on an own lizard breaks nothing" {
  set_time_limit(180s)
  tab = open_with([padded_newt(), padded_newt()])
  tab.click(each("Edit", "Run the test"))
  tab.run_random_steps(60)
}

fn lengthen_head(tab: BrowserTab, column: Int = 4) {
  tab.click("Edit")
  paint(tab, "head", (column, 0))
}

test "Play it asks before it costs a medal, in view on a phone, and a no changes nothing" {
  set_time_limit(120s)
  tab = open_with([solved_newt()])
  tab.resize(390, 664)
  link = shared_address(tab)
  lengthen_head(tab)
  tab.click("Play it")
  expect tab.has_text(css("dialog"), "Give up the medal for Newt?")
    and tab.has_text(css("dialog"), "2 cards")
  for target in [css("dialog")[..], "Give it up", "Keep drawing"] {
    expect is_in_window(tab, target, 390, 664)
  }

  if each(true, false) { tab.click("Keep drawing") } else { tab.press("escape") }
  expect tab.is_visible("The dish is 7 by 3.")
  for button in ["Undo", "Play it"] { tab.click(button) }
  expect tab.count(css("dialog")) == 0 and medals(tab) == "★" and shared_address(tab) == link
}

test "a yes gives up the medal, and then there's nothing to ask about" {
  set_time_limit(120s)
  tab = open_with([solved_newt()])
  lengthen_head(tab)
  for button in ["Play it", "Give it up"] { tab.click(button) }
  expect tab.is_visible("Not solved yet")
    and earlier_stacks(tab) == ["Bring back stack 1 (2 cards)"]
  lengthen_head(tab, column: 5)
  tab.click("Play it")
  expect tab.count(css("dialog")) == 0 and tab.is_visible("Not solved yet")
}

test "Copy, Draw and a second tab ask too, and so does a lower limit, but a new name doesn't" {
  set_time_limit(120s)
  tab = open_with([solved_newt()])
  lengthen_head(tab)
  for button in ["Copy", "Keep drawing", "Draw a lizard", "Keep drawing"] { tab.click(button) }
  expect own_names(tab) == ["Newt"]
  other = open_game()
  for button in ["Gecko", "Keep drawing"] { other.click(button) }
  for button in ["Undo", "Play it"] { tab.click(button) }
  expect medals(tab) == "★"
  tab.click("Edit")
  tab.type("Card limit", "1 card")
  for button in ["Play it", "Keep drawing", "Undo"] { tab.click(button) }
  tab.type("Name", "Eft")
  tab.click("Play it")
  expect tab.is_visible("★ for 2 cards") and tab.texts(css(".story h2")) == ["Eft"]
}

test "a yes lets Copy and Draw go on" {
  set_time_limit(120s)
  (button, name, dish) = each(
    ("Copy", "Newt copy", "The dish is 7 by 3."),
    ("Draw a lizard", "My lizard", "The dish is 3 by 3."),
  )
  tab = open_with([lengthened(solved_newt())])
  for step in [button, "Give it up"] { tab.click(step) }
  expect own_names(tab).join(", ") == "Newt, {name}" and tab.is_visible(dish)
  tab.click(css(".levels .name", text: "Newt"))
  expect tab.is_visible("Not solved yet")
}

test "a tab that missed the stroke still asks, and one that missed its Undo takes no medal" {
  set_time_limit(120s)
  tab = open_with([solved_newt()])
  tab.click("Edit")
  tab.store(:local, "lizards", save_of([lengthened(solved_newt())]), is_heard: false)
  tab.click(each("Play it", "Gecko"))
  expect tab.is_visible("Keep drawing")
  tab.store(:local, "lizards", save_of([solved_newt()]), is_heard: false)
  tab.click("Give it up")
  expect medals(tab) == "★" and tab.stored(:local, "lizards") == save_of([solved_newt()])
}

test "the question is withdrawn once another tab's Undo has saved the medal" {
  set_time_limit(120s)
  tab = open_with([solved_newt()])
  lengthen_head(tab)
  other = open_game()
  other.click("Gecko")
  expect other.is_visible("Keep drawing")
  tab.click("Undo")
  wait(250ms)
  expect other.count(css("dialog")) == 0 and other.is_visible("Play it") and medals(other) == "★"
}

test "a link or a deletion doesn't ask about the medal, and the link leaves the drawing for later" {
  set_time_limit(120s)
  tab = open_with([solved_newt("Eft")])
  link = shared_address(tab)
  lengthen_head(tab)
  tab.visit(link)
  expect tab.count(css("dialog")) == 0 and card_count(tab) == "0 of 6"
  tab.click(css(".levels > :nth-child(10)"))
  expect tab.is_visible("The dish is 7 by 3.") and tab.count(css(".risk")) == 1
  for button in ["Delete", "Delete it"] { tab.click(button) }
  expect tab.count(css("dialog")) == 0 and tab.texts(css(".story h2")) == ["Hatchling"]
}
