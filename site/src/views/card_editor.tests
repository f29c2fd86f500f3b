import test_tabs { BrowserTab, css }
import ../helpers { click_square, open_game }
import ../rules/levels { skink }

with test_tabs

const neighbors: List<(Text, Int, Int)> = [
  ("upper left", -1, -1),
  ("top", 0, -1),
  ("upper right", 1, -1),
  ("left", -1, 0),
  ("right", 1, 0),
  ("lower left", -1, 1),
  ("bottom", 0, 1),
  ("lower right", 1, 1),
]

// How many tiles across and down a tile is from the middle of its picture.
fn offset_of(tab: BrowserTab, tile: Str, picture: Str) -> (Int, Int) {
  (box, middle) = (tab.bounding_box(tile), tab.bounding_box(css("{picture} .middle")))
  (
    ((box.x - middle.x) / box.width).round().to_int_clamped(-9, 9),
    ((box.y - middle.y) / box.height).round().to_int_clamped(-9, 9),
  )
}

test "each tile of a card is drawn where its square lies on the dish" {
  set_time_limit(120s)
  tab = open_game()
  tab.click("Skink")
  tab.click("Add a card")
  for (side, dx, dy) in neighbors {
    expect offset_of(tab, "Card 1: {side} neighbor", ".when") == (dx, dy)
    expect offset_of(tab, "Card 1: {side} daughter", ".then") == (dx, dy)
    tab.click("Card 1: {side} daughter")
    tab.click("A blue daughter")
    click_square(tab, skink, 4 + dx, 3 + dy)
    expect tab.texts(css(".events span")) == ["Born blue by card 1", "The first cell"]

    // The daughter is the first cell's only neighbor, so only that tile can spoil the match.
    tab.click("Card 1: {side} neighbor")
    tab.click("Empty")
    click_square(tab, skink, 4, 3)
    expect tab.is_visible("No card matches it, so it rests.")
    tab.click("Undo")
    tab.click("Undo")
  }
}
