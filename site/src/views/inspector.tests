import test_tabs { css, wait }
import ../helpers {
  click_square, finish_hatchling, open_game, open_hatchling_with, pixel_of, verdict,
}
import ../rules/levels { chameleon, hatchling, komodo }

with test_tabs

test "clicking a wrong cell shows the cards that produced it, and no others" {
  tab = open_game()
  tab.click("Add a card")
  tab.click("Card 3: upper left daughter")
  tab.click("A blue daughter")
  click_square(tab, hatchling, 2, 1)
  expect tab.is_visible("This cell is outside the shape")
  expect tab.texts(css(".events span"))
    == ["Born blue by card 3", "Born yellow by card 1", "The first cell"]
  expect tab.texts(css(".events small"))
    == ["Here · generation 2", "Ancestor · generation 1", "Ancestor · generation 0"]
  expect tab.texts(css(".blamed .rank")) == ["1", "3"]
  tab.click(css(".events li:nth-child(2) button"))
  expect tab.is_visible("Generation 1") and tab.is_visible("Next: born blue by card 3.")
  tab.click("Close the inspector")
  expect tab.count(css(".blamed")) == 0
}

test "the chameleon's stump tells which card spoiled it" {
  tab = open_game()
  tab.click("Chameleon")
  tab.press_in("Timeline", "end")
  click_square(tab, chameleon, 3, 3)
  expect tab.is_visible("A cell is missing here")
    and tab.texts(css(".events span"))[0] == "Snipped off"
  click_square(tab, chameleon, 4, 2)
  expect tab.texts(css(".events span"))[0] == "Turned pink by card 1"
  tab.click("Hatchling")
  expect tab.count(css(".events")) == 0
}

test "a card that's made from a cell has its neighbors, and goes above the card that it obeyed" {
  tab = open_game()
  click_square(tab, hatchling, 5, 2)
  expect tab.is_visible("It now obeys card 2.")
  tab.click("Make a card from it")
  expect ["left", "top", "upper right"].flat_map(side => tab.texts("Card 2: {side} neighbor"))
    == ["A green cell", "A blue cell", "Empty"]
  expect tab.is_visible("It now obeys card 2.") and tab.texts("Card 3: color") == ["A pink cell"]
}

test "the arrow keys walk from the first cell, and stop at the rim" {
  tab = open_game()
  tab.press_in(css(".dish"), "left")
  expect tab.texts(css(".inspector h3")) == ["A green cell"]
  for _ in 0..6 { tab.press("left") }
  expect tab.texts(css(".inspector h3")) == ["An empty square"]
  tab.press("right")
  expect tab.is_visible("A cell is missing here") and tab.is_visible("Nothing has been born here.")
}

test "clicking a cell pauses a test that's running" {
  tab = open_game()
  finish_hatchling(tab)
  tab.click("Run the test")
  click_square(tab, hatchling, 4, 2)
  wait(2s)
  expect verdict(tab) == "One living cell." and tab.is_visible("Resume")
}

test "a trace runs back through a cut and a regrowth, and blames each card on the way" {
  tab = open_game()
  tab.click("Chameleon")
  tab.press_in("Timeline", "end")
  click_square(tab, chameleon, 1, 1)
  expect tab.texts(css(".events span")) == [
    "Snipped off",
    "Born pink by card 4",
    "Born yellow by card 7",
    "Born blue by card 5",
    "Born green by card 3",
    "Born yellow by card 2",
    "Born yellow by card 6",
    "The first cell",
  ]
  expect tab.texts(css(".events small"))[..3]
    == ["Here · cut 2 · generation 0", "Here · cut 1 · generation 1", "Ancestor · generation 5"]
  expect tab.texts(css(".blamed .rank")) == ["2", "3", "4", "5", "6", "7"]
  click_square(tab, chameleon, 4, 2)
  expect tab.texts(css(".blamed .rank")) == ["1", "2", "6"]
}

test "the card that killed a cell is blamed for the gap" {
  tab = open_game()
  tab.type("Card 2: action", "Die")
  tab.type("Timeline", "2")
  click_square(tab, hatchling, 5, 2)
  expect tab.texts(css(".events span"))
    == ["Killed by card 2", "Born pink by card 1", "The first cell"]
  expect tab.texts(css(".blamed .rank")) == ["1", "2"]
}

test "a square of a large dish isn't looked up in a smaller one" {
  tab = open_game()
  tab.click("Komodo dragon")
  tab.click("Add a card")
  click_square(tab, komodo, 14, 4)
  expect tab.texts(css(".inspector h3")) == ["A cell is missing here"]
  tab.click("Hatchling")
  expect tab.count(css(".inspector h3")) == 0 and tab.count(css(".invitation")) == 1
}

test "two cards that sent the same color are both blamed, and the thread follows the winner" {
  tab = open_hatchling_with([
    "???/?G?/??? divide .../Y.P/...",
    "???/?Y?/??? divide ..B/.../...",
    "???/?P?/??? divide B../.../...",
  ])
  click_square(tab, hatchling, 4, 1)
  expect tab.texts(css(".events span"))
    == ["Born blue by card 2; card 3 sent blue too", "Born yellow by card 1", "The first cell"]
  expect tab.texts(css(".blamed .rank")) == ["1", "2", "3"]
  wait(1s)
  for (column, is_on_thread) in [(3.3, true), (4.7, false)] {
    (x, y) = pixel_of(tab, hatchling, column, 1.7)
    color = tab.color_at(css("canvas"), x, y)
    expect ((color.r, color.g, color.b) == (0xff, 0xfb, 0xe8)) == is_on_thread
  }
}

test "a first cell outside the body is found by the arrow keys, and by a copy" {
  tab = open_game()
  tab.click("Egg")
  tab.press_in(css(".dish"), "left")
  expect tab.texts(css(".summary h3, .summary p"))
    == ["A green cell", "No card matches it, so it rests."]
  expect tab.texts(css(".events span")) == ["The first cell"]
  tab.click("Add a card")
  expect tab.texts(css(".summary h3")) == ["This cell is outside the shape"]
  tab.click("Copy")
  expect tab.texts(css(".position")) == ["Column 8, row 5: empty, with the first cell"]
  expect tab.is_visible("The dish is 10 by 6.")
}

test "an empty square outside the shape gets one sentence about its neighbors" {
  tab = open_game()
  for (column, row, sentence) in [
    (1, 1, "No cell is next to it."),
    (3, 2, "No card matches the cells next to it."),
    (5, 2, "The cells next to it obey card 1 and card 2, and send no daughter here."),
  ] {
    click_square(tab, hatchling, column - 1, row - 1)
    expect tab.texts(css(".summary h3, .summary p")) == ["An empty square", sentence]
  }
}
