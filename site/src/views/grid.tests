import test_tabs { BoundingBox, BrowserTab, css, wait }
import ../helpers { open_game, open_with, paint, pixel_in_dish, point_in_grid, reload }
import ../rules/helpers as samples { solved_newt }

with test_tabs

fn open_blank() -> BrowserTab {
  tab = open_game()
  tab.click("Draw a lizard")
  tab
}

// Reads a row of the grid back, with `.` for a blank.
fn row(tab: BrowserTab, y: Int) -> Text {
  squares = tab.texts(css(".square"))[14 * y..14 * (y + 1)]
  squares.map(sign => if sign.is_empty() { "." } else { sign[..] }).join("")
}

test "a drag paints every square on its way, and is one step for Undo" {
  tab = open_blank()
  paint(tab, "trunk", (2, 1), (6, 1))
  paint(tab, "tail", (2, 1), (-1, 1))
  paint(tab, "eraser", (4, 1), (5, 1))
  (x, y) = point_in_grid(tab, 9, 1)
  tab.point_at(css(".grid"), x, y)
  expect row(tab, 1) == "▬▬▬■..■......."
  tab.click("Undo")
  tab.press("ctrl+z")
  expect row(tab, 1) == "..■■■■■......."
  tab.click("Redo")
  reload(tab)
  expect row(tab, 1) == "▬▬▬■■■■......." and row(tab, 0) == ".............."
}

test "a finger paints on a phone, and a second one doesn't disturb it" {
  tab = open_blank()
  tab.resize(360, 740)
  tab.tap("lower front leg")
  ((from, y), (to, low)) = (point_in_grid(tab, 10, 0), point_in_grid(tab, 13, 6))
  tab.finger_down(css(".grid"), from, y)
  tab.finger_down(css(".grid"), from, low, finger: 2)
  tab.finger_move(css(".grid"), to, y)
  if each(true, false) {
    tab.finger_up(finger: 2)
    tab.finger_up()
  } else {
    tab.cancel_touch()
  }

  reload(tab)
  expect row(tab, 0) == "..........↘↘↘↘" and row(tab, 6) == ".............."
}

test "the keyboard paints, erases and places the first cell, and hears where it is" {
  tab = open_blank()
  for key in ["enter", "right", "space", "right", "space", "delete"] {
    tab.press_in(css(".grid"), key)
  }

  expect row(tab, 3) == ".......■■....."
  tab.press_in("first cell", "enter")
  for key in ["left", "enter"] { tab.press_in(css(".grid"), key) }
  expect tab.texts(css(".position")) == ["Column 9, row 4: trunk, with the first cell"]
  for _ in 0..5 { tab.press("up") }
  expect tab.texts(css(".position")) == ["Column 9, row 1: empty"]
}

test "the preview shows the lizard in its dish, and follows each stroke" {
  tab = open_blank()
  paint(tab, "trunk", (7, 3), (9, 3))
  paint(tab, "upper hind leg", (7, 2))
  wait(1s)
  expect tab.is_visible("The dish is 5 by 4.")
  for (column, row, is_filled) in [(1.0, 1.0, true), (3.0, 1.0, false), (3.0, 2.0, true)] {
    (x, y) = pixel_in_dish(tab, (5, 4), column + 0.14, row)
    color = tab.color_at(css("canvas"), x, y)
    expect ((color.r, color.g, color.b) == (0x8f, 0xdc, 0x5a)) == is_filled
  }
}

// Where the middle of a square was on the screen at `start`. It's measured from the page's corner,
// since a step would scroll to the grid if that were its target.
fn aim(tab: BrowserTab, start: BoundingBox, square: (Int, Int)) -> (F64, F64) {
  (x, y) = point_in_grid(tab, square.0, square.1)
  page = tab.bounding_box(css("html"))
  (x + start.x - page.x, y + start.y - page.y)
}

fn scroll_page(tab: BrowserTab, pixels: F64) {
  tab.scroll_by(css("html"), 0.0, pixels)
  wait(500ms)
}

// Drags over the screen through these squares, and expects the grid to keep still under it. So
// must the page, since a change in its length can scroll it, or bring on a scroll bar.
fn drag_steadily(tab: BrowserTab, path: [(Int, Int)], is_touch: Bool) {
  (start, page) = (tab.bounding_box(css(".grid")), tab.bounding_box(css("html")))
  for i, square in path {
    (x, y) = aim(tab, start, square)
    if is_touch and i == 0 {
      tab.finger_down(css("html"), x, y)
    } else if is_touch {
      tab.finger_move(css("html"), x, y)
    } else {
      tab.point_at(css("html"), x, y)
      if i == 0 { tab.pointer_down() }
    }

    expect tab.bounding_box(css(".grid")) == start and tab.bounding_box(css("html")) == page
  }

  if is_touch { tab.finger_up() } else { tab.pointer_up() }
}

test "a level drag at the end of the page paints just its own row" {
  set_time_limit(120s)
  (width, height, is_touch) = each((390, 844, true), (1024, 690, false))
  tab = open_blank()
  tab.resize(width, height)
  scroll_page(tab, 5000.0)
  expect tab.bounding_box(css("html")).y < -100.0
  drag_steadily(tab, List.filled_by(6, i => (i + 4, 3)), is_touch)
  expect row(tab, 3) == "....■■■■■■...." and tab.count(css(".square .paint")) == 6
}

test "no stroke moves the grid or resizes the page, in any window and at any scroll" {
  set_time_limit(180s)
  (width, height) = each((320, 900), (412, 915), (800, 1000), (960, 700), (1280, 600))
  tab = open_with([solved_newt()])
  tab.resize(width, height)
  tab.click("Edit")

  // These bring on problems and the warning about the medal, and take them away again.
  for (brush, path) in [
    ("head", [(6, 0), (5, 0), (4, 0)]),
    ("eraser", [(6, 0), (5, 0), (4, 0)]),
    ("eraser", [(2, 0), (1, 0), (0, 0)]),
    ("trunk", [(0, 1), (2, 1), (13, 6)]),
    ("first cell", [(3, 0), (2, 1), (13, 0)]),
  ] {
    tab.click(css(".brushes .words", text: brush))
    for pixels in [5000.0, -40.0, -5000.0] {
      scroll_page(tab, pixels)
      drag_steadily(tab, path, width < 900)
      tab.press("ctrl+z")
    }

    tab.press("ctrl+shift+z")
  }
}

test "the wheel doesn't scroll during a stroke, and the list of problems waits for its end" {
  tab = open_blank()
  tab.resize(1024, 690)
  (x, y) = point_in_grid(tab, 7, 3)
  tab.point_at(css(".grid"), x, y)
  tab.pointer_down()
  tab.scroll_by(css(".grid"), 0.0, 50.0)
  wait(500ms)
  expect tab.bounding_box(css("html")).y == 0.0 and tab.is_visible("It has no trunk.")
  tab.pointer_up()
  tab.scroll_by(css(".grid"), 0.0, 50.0)
  wait(500ms)
  expect tab.bounding_box(css("html")).y == -50.0 and not tab.is_visible("It has no trunk.")
}
