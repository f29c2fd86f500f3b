import test_tabs { BrowserTab, becomes_true, css, wait }
import ./rules/levels { komodo }
import ./rules/notation { read_card }
import ./rules/design { Design }
import ./rules/helpers as samples { idle_in_turn, solved_newt }
import ./helpers {
  card_count, click_square, finish_hatchling, medals, open_and_win, open_game, open_level_with,
  take_solution, verdict,
}

with test_tabs

test "the page opens on the hatchling, and any lizard can be picked" {
  tab = open_game()
  expect tab.texts(css(".story h2")) == ["Hatchling"]
  tab.click("Gecko")
  expect tab.texts(css(".story h2")) == ["Gecko"]
}

test "the README's first win goes as it says" {
  tab = open_game()
  expect verdict(tab) == "It stopped growing with 2 cells missing."
  finish_hatchling(tab)
  expect tab.texts("Card 3: color") == ["A yellow cell"]
  expect verdict(tab) == "That's the shape, and it holds still. But can it heal?"
  tab.click("Run the test")
  wait(8s)
  expect tab.is_visible("It regrows!") and medals(tab) == "★"
}

test "the keys for Undo and Redo swap between a player's cards and a solution" {
  tab = open_game()
  take_solution(tab)
  tab.press("ctrl+z")
  expect card_count(tab) == "2 of 4"
  tab.press("ctrl+shift+z")
  expect card_count(tab) == "3 of 4"
}

test "the test grows a lizard from one cell, cuts it twice and watches it heal" {
  tab = open_game()
  expect verdict(tab) == "It stopped growing with 2 cells missing."
  finish_hatchling(tab)
  expect verdict(tab) == "That's the shape, and it holds still. But can it heal?"
  expect tab.texts(css(".stages .passed")) == ["Grow"]
  tab.click("Run the test")
  expect verdict(tab) == "One living cell." and tab.count(css(".stages .passed")) == 0
  expect becomes_true(5s, () => verdict(tab) == "Snip! It has lost its tail.")
  expect becomes_true(5s, () => verdict(tab) == "The tail grew back, cell for cell.")
  expect tab.is_visible("Generation 2")
  expect becomes_true(5s, () => tab.is_visible("Run the test"))
  expect tab.texts(css(".stages .passed")) == ["Grow", "Heal the tail", "Heal the front leg"]
}

test "a test can be paused, stepped and resumed" {
  tab = open_game()
  finish_hatchling(tab)
  tab.click("Run the test")
  wait(1s)
  tab.click("Pause")
  wait(3s)
  expect tab.is_visible("Generation 1")
  tab.click("Step back")
  expect tab.is_disabled("Step back")
  tab.type("Timeline", "4")
  tab.click("Resume")
  expect verdict(tab) == "Snip! It has lost its tail."
  wait(1s)
  expect verdict(tab) == "Healing…" and tab.value("Timeline") == "5"
}

test "an edit or a change of level stops a test that's running" {
  tab = open_game()
  for button in ["Skink", "Add a card", "Hatchling"] { tab.click(button) }
  finish_hatchling(tab)
  tab.click("Run the test")
  wait(4s)
  (button, missing) = each(("Remove card 1", 9), ("Skink", 14))
  tab.click(button)
  wait(3s)
  expect verdict(tab) == "It stopped growing with {missing} cells missing."
  expect tab.is_visible("Run the test") and tab.texts(css(".stages .failed")) == ["Grow"]
}

test "mending a card shows at once whether the wound now heals" {
  tab = open_game()
  tab.click("Chameleon")
  expect tab.value("Timeline") == "6"
  tab.press_in("Timeline", "end")
  expect verdict(tab) == "The tail didn't heal: 4 cells missing."
  tab.click("Remove card 1")
  expect verdict(tab) == "The tail grew back, cell for cell."
}

test "moving a card above another changes which is obeyed" {
  tab = open_game()
  tab.click("Add a card")
  tab.click("Card 3: color")
  tab.click("A pink cell")
  expect verdict(tab) == "It stopped growing with 2 cells missing."
  tab.press_in(css(".cards li:nth-child(3) > button"), "space")
  tab.press("up")
  tab.press("space")
  expect verdict(tab) == "It stopped growing with 3 cells missing."
}

test "on a phone the page fits, and the dish stays in view beside the last card" {
  tab = open_game()
  tab.resize(360, 740)
  tab.click("Chameleon")
  tab.click("Add a card")
  expect not tab.overflows_horizontally(css("html"))
  dish = tab.bounding_box(css("canvas"))
  expect dish.y == 0.0 and dish.height < tab.bounding_box("Card 8: color").y < 740.0
}

test "a stack that floods the largest dish and never settles can be played and inspected" {
  set_time_limit(120s)
  restless = [
    "???/?G?/??? become Y",
    "???/*Y*/*?? become B mirrored",
    "???/?Y?/??? divide .G./G.Y/..G",
    "???/?B?/??? die",
  ].map(read_card)
  idle = List.filled(10, read_card("???/?Y?/??P die mirrored"))
  tab = open_level_with(komodo, idle + restless)
  tab.click("Run the test")
  wait(13s)
  expect verdict(tab) == "It's still changing after 60 generations."
  click_square(tab, komodo, 3, 3)
  expect tab.texts(css(".events span")).last() == "The first cell"
  tab.click("Remove card 1")
  expect tab.texts(css(".events span")).last() == "The first cell"
}

test "random clicking breaks nothing" {
  set_time_limit(120s)
  tab = open_game()
  tab.click(each("Hatchling", "Chameleon"))
  tab.click("Run the test")
  tab.run_random_steps(60)
}

test "a level shows its target for a star, and the priority of its colors" {
  tab = open_game()
  tab.click("Skink")
  expect tab.is_visible("★ for 4 cards") and tab.count(css(".priority > span")) == 3
  for i, color in ["green", "yellow", "blue"] {
    expect tab.attribute(css(".priority > span:nth-child({i + 1})"), "aria-label") == color
  }
}

test "a card can be dragged to another place" {
  tab = open_game()
  tab.drag("Move pink card", "Move green card")
  expect tab.texts("Card 1: color") == ["A pink cell"]
}

// The buttons are read from the page, so one that's added later is tried too.
fn removing_buttons(tab: BrowserTab) -> List<Text> {
  labels = tab.screen().split('[').list()[1..].map(rest => Text(rest.cut(']').0))
  labels.filter(label => ["Remove", "Delete", "Start over"].any(verb => label.starts_with(verb)))
}

test "on any button that removes something, a double click saves just what a click does" {
  set_time_limit(240s)
  tab = open_and_win(idle_in_turn, Design {
    ..solved_newt().design,
    injuries: [:tail, :tail, :tail],
  })

  is_drawing = each(false, true)
  if is_drawing { tab.click("Edit") }
  buttons = removing_buttons(tab)
  expect buttons.size >= if is_drawing { 4 } else { 8 }
  var counted_twice = List<Text>()
  for button in buttons {
    var saves = List<Text?>()
    for is_double in [false, true] {
      before = tab.stored(:local, "lizards")
      if is_double { tab.double_click(button) } else { tab.click(button) }
      saves.push(tab.stored(:local, "lizards"))
      tab.store(:local, "lizards", before)
      wait(1s)
      if tab.count(css("dialog")) > 0 { tab.press("escape") }
      if not is_drawing { tab.press_in("Timeline", "end") }
    }

    if saves[0] != saves[1] { counted_twice.push(button) }
  }

  expect counted_twice == []
}
