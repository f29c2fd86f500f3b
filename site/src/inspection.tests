import test_tabs { BrowserTab, css, wait }
import ./helpers { click_square, open_game, open_level_with, pixel_of }
import ./rules/card { Card }
import ./rules/level { Level }
import ./rules/levels { chameleon, hatchling, komodo, skink }
import ./rules/notation { read_card }

with test_tabs

fn open_at_end(level: Level, cards: [Card]) -> BrowserTab {
  tab = open_level_with(level, cards)
  tab.press_in("Timeline", "end")
  tab
}

fn explanation(tab: BrowserTab) -> Text { tab.texts(css(".explanation")).join("\n") }

fn clues(tab: BrowserTab) -> List<Text> { tab.texts(css(".clue .rank")) }

test "the chameleon's missing tail names its stump, and the card that spoiled it" {
  tab = open_at_end(chameleon, chameleon.given)
  for (x, y) in [(1, 1), (1, 2), (2, 3), (3, 3)] {
    click_square(tab, chameleon, x, y)
    grown = if x == 3 {
      "the cell that was here"
    } else {
      "a cell to the lower left of it, which led here"
    }

    expect explanation(tab)
      == "The stump is ringed, at column 5, row 3. From there, card 3 grew {grown}. "
        + "Card 3 needs the stump to be yellow, but card 1 turned it pink."
    expect clues(tab) == ["1", "3"]
  }
}

test "a gap whose stump is explained isn't also said to have no neighbor" {
  tab = open_at_end(chameleon, chameleon.given)
  click_square(tab, chameleon, 1, 1)
  expect tab.texts(css(".summary p")) == [explanation(tab)]
  click_square(tab, chameleon, 3, 3)
  expect tab.texts(css(".outlook")) == ["No card matches the cells next to it."]
}

test "a leg that won't heal names the one neighbor that's in the way" {
  tab = open_at_end(chameleon, chameleon.given[1..])
  click_square(tab, chameleon, 7, 3)
  expect explanation(tab)
    == "The stump is ringed, at column 8, row 3. From there, card 1 grew the cell that was here. "
      + "Card 1 wants the square above the cell to be empty, but finds it pink."
  expect clues(tab) == ["1"]
}

test "a stump that obeys another card names it" {
  tab = open_at_end(chameleon, [read_card("?P?/?Y?/??? divide .../.../...")] + chameleon.solution)
  click_square(tab, chameleon, 7, 3)
  expect explanation(tab)
    == "The stump is ringed, at column 8, row 3. From there, card 2 grew the cell that was here. "
      + "Card 2 matches, but the cell obeys card 1, which is nearer the top."
  expect clues(tab) == ["1", "2"]
}

test "a gap with no stump is explained by its neighbors, and follows each edit" {
  tab = open_game()
  click_square(tab, hatchling, 1, 2)
  expect tab.texts(css(".summary p")) == ["No cell is next to it."]
  click_square(tab, hatchling, 2, 2)
  expect explanation(tab)
    == "Its neighbors are yellow and blue, and no card for those colors sends a daughter here."
  for button in ["Add a card", "Add a card", "Card 4: color", "A yellow cell"] { tab.click(button) }
  for button in ["Card 4: left daughter", "A pink daughter"] { tab.click(button) }
  expect explanation(tab)
    == "Card 4 draws a daughter here from the yellow cell to the right of this square. "
      + "Card 4 matches, but the cell obeys card 3, which is nearer the top."
  expect clues(tab) == ["3", "4"]
  tab.click("Remove card 3")
  expect explanation(tab) == "" and tab.texts(css(".inspector h3")) == ["A pink cell"]
  expect clues(tab).is_empty()
}

test "a mirrored card says which way up it fails" {
  cards = ["?Y?/?G?/??? divide ..B/.../... mirrored", "???/?G?/??? divide .Y./.../..."]
  tab = open_at_end(skink, cards.map(read_card))
  click_square(tab, skink, 5, 4)
  expect explanation(tab)
    == "Card 1 draws a daughter here from the green cell to the upper left of this square. "
      + "Upside down, card 1 wants the square below the cell to be yellow, but finds it empty."
  expect clues(tab) == ["1"]
}

test "a cell that keeps dying is about to be sent again, and is explained only while it's marked" {
  tab = open_at_end(hatchling, ["???/?G?/??? divide .../Y.P/...", "???/?Y?/??? die"].map(read_card))
  click_square(tab, hatchling, 3, 2)
  expect tab.texts(css(".events span"))[0] == "Killed by card 2"
  expect explanation(tab)
    == "The stump is ringed, at column 5, row 3. From there, card 1 grew the cell that was here. "
      + "Nothing stops it: card 1 sends a yellow daughter here in the next generation."
  expect clues(tab) == ["1"]
  tab.type("Timeline", "0")
  expect explanation(tab) == "" and tab.texts(css(".inspector h3")) == ["An empty square"]
}

test "the keyboard alone can make a cut, and hear why it didn't heal" {
  tab = open_at_end(hatchling, hatchling.solution)
  tab.press_in("Take the scissors", "enter")
  tab.press_in(css(".dish"), "left")
  tab.press("enter")
  tab.press_in("Timeline", "end")
  for _ in 0..3 { tab.press_in(css(".dish"), "right") }
  expect explanation(tab) == "No cell is next to it."
  for _ in 0..2 { tab.press("left") }
  expect tab.texts(css("[aria-live] .explanation"))
    == ["Its neighbors are yellow and blue, and no card for those colors sends a daughter here."]
}

test "a player's own cut can leave a stump that was born the wrong color" {
  tab = open_at_end(chameleon, chameleon.solution)
  tab.click("Take the scissors")
  click_square(tab, chameleon, 6, 2)
  tab.press_in("Timeline", "end")
  click_square(tab, chameleon, 7, 1)
  expect explanation(tab)
    == "The stump is ringed, at column 8, row 3. From there, card 1 grew the cell that was here. "
      + "Card 1 needs the stump to be yellow, but it's a newer cell, born pink by card 6."
  expect clues(tab) == ["1", "6"]
}

test "an explanation comes before the history, and fits across a laptop or a phone" {
  (width, height) = each((1280, 720), (360, 740))
  tab = open_at_end(chameleon, chameleon.given)
  click_square(tab, chameleon, 1, 1)
  tab.resize(width, height)
  box = tab.bounding_box(css(".explanation"))
  expect 0.0 <= box.x and box.x + box.width <= F64(width)
  expect box.y + box.height <= tab.bounding_box(css(".events")).y
  expect not tab.overflows_horizontally(css(".explanation"))
  expect not tab.overflows_horizontally(css("html"))
}

test "the cards that explain a gap have a label of their own, and the trace's others keep theirs" {
  tab = open_at_end(chameleon, chameleon.given)
  click_square(tab, chameleon, 1, 1)
  (clue, traced) = ("Explains the gap", "Led to this square")
  expect tab.texts(css(".blame")) == [clue, traced, clue, traced, traced, traced, traced]
  tab.click("Close the inspector")
  expect tab.count(css(".blame")) == 0
}

// Reads back from the canvas which columns of the chameleon's spine have a ring.
fn ringed_columns(tab: BrowserTab) -> List<Int> {
  wait(1s)
  List.filled_by(11, column => column).filter(column => {
    (x, y) = pixel_of(tab, chameleon, F64(column) + 0.35, 1.65)
    color = tab.color_at(css("canvas"), x, y)
    (color.r, color.g, color.b) == (0xff, 0x9f, 0x1c)
  })
}

test "the stump is ringed on the dish for as long as its gap is inspected" {
  set_time_limit(120s)
  tab = open_at_end(chameleon, chameleon.given)
  click_square(tab, chameleon, 1, 1)
  expect ringed_columns(tab) == [4]
  tab.click("Remove card 1")
  expect ringed_columns(tab).is_empty()
  tab.press_in("Timeline", "end")
  click_square(tab, chameleon, 7, 3)
  expect ringed_columns(tab) == [7]
}

test "a gap with eight neighbors and a dozen failing cards is explained in full on a phone" {
  set_time_limit(120s)
  ring = ["___/_G_/___ divide YYY/Y.Y/YYY", "???/?G?/??? die"].map(read_card)
  failing = List.filled(12, read_card("PPP/PYP/PPP divide BBB/B.B/BBB mirrored"))
  tab = open_at_end(komodo, ring + failing)
  tab.resize(360, 740)
  tab.press_in(css(".dish"), "left")
  expect tab.count(css(".explanation")) == 8 * 12 and clues(tab).size == 12
  expect not tab.overflows_horizontally(css("html"))
}
