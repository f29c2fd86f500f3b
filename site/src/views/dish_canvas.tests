import test_tabs { BrowserTab, TestColor, css, wait }
import ../helpers {
  click_square, finish_hatchling, open_game, open_hatchling_with, pixel_of, reload, verdict,
}
import ../rules/levels { hatchling }

with test_tabs

// Reads the hatchling's dish back from the canvas, a little to the right of each nucleus.
fn drawn_rows(tab: BrowserTab, at_centers: Bool = false) -> List<Text> {
  wait(1s)
  [1, 2, 3].map(
    row => List
      .filled_by(8, column => {
        is_slim = row != 2 or column == 1
        offset = if at_centers { 0.0 } else if is_slim { 0.11 } else { 0.2 }
        (x, y) = pixel_of(tab, hatchling, F64(column) + offset, F64(row))
        color = tab.color_at(css("canvas"), x, y)
        match (color.r, color.g, color.b) {
          (0x8f, 0xdc, 0x5a) => "G"
          (0xff, 0xd0, 0x4d) => "Y"
          (0x62, 0xbd, 0xff) => "B"
          (0xf7, 0x9a, 0xe0) => "P"
          (0x35, 0x54, 0x4c) => "_"
          (0xff, 0x7a, 0x66) => "!"
          else => "."
        }
      })
      .join("")
  )
}

test "the canvas shows each cell's color, the silhouette and what's missing from it" {
  set_time_limit(120s)
  tab = open_game()
  tab.set_reduced_motion(true)
  expect drawn_rows(tab) == ["...B.B..", ".__YGPB.", "...B.B.."]
  expect drawn_rows(tab, at_centers: true) == ["........", ".!!.....", "........"]
  finish_hatchling(tab)
  expect drawn_rows(tab) == ["...B.B..", ".BPYGPB.", "...B.B.."]
  tab.type("Timeline", "7")
  expect drawn_rows(tab) == ["...B.B..", ".BPYGPB.", "...B._.."]
}

test "a thread runs from a clicked foot to its parent, and not to the cell that it touches" {
  tab = open_game()
  click_square(tab, hatchling, 5, 1)
  wait(1s)
  for (column, is_on_thread) in [(4.3, true), (5.0, false)] {
    (x, y) = pixel_of(tab, hatchling, column, 1.7)
    color = tab.color_at(css("canvas"), x, y)
    expect ((color.r, color.g, color.b) == (0xff, 0xfb, 0xe8)) == is_on_thread
  }
}

const coral = (0xff, 0x7a, 0x66)
const chalk = (0xff, 0xfb, 0xe8)

// Tells the marks apart by their shapes, as a player does. `x` is a badge on a solid outline, `!` a
// dot in a dashed one, `~` a dotted outline, and `*` a star.
fn drawn_mark(paint_at: fn(F64, F64) -> (Int, Int, Int)) -> Text {
  top_edge = [-0.05, -0.03, -0.01, 0.01].count(x => paint_at(x, -0.455) == coral)
  has_badge = paint_at(0.3, -0.18) == coral
  middle = paint_at(0.0, 0.0)
  var signs = ""
  if top_edge == 4 and has_badge { signs.add("x") }
  if middle == coral and 0 < [-0.03, 0.09].count(x => paint_at(x, -0.42) == coral) < 2 {
    signs.add("!")
  }

  if 0 < top_edge < 4 { signs.add("~") }
  if middle == chalk and paint_at(0.14, 0.0) == chalk { signs.add("*") }
  if signs.is_empty() { "." } else { signs }
}

// Reads the marks back from every square of the hatchling's dish.
fn drawn_marks(tab: BrowserTab) -> List<Text> {
  tab.resize(1920, 1200)  // At this size even a dot covers whole pixels, wherever it falls.
  wait(1s)
  (left, top) = pixel_of(tab, hatchling, 0.0, 0.0)
  side = pixel_of(tab, hatchling, 1.0, 0.0).0 - left
  var rows = List<Text>.filled(5, "")
  for row, edit signs in rows {
    for column in 0..8 {
      signs.add(drawn_mark((dx, dy) => {
        (x, y) = (left + (F64(column) + dx) * side, top + (F64(row) + dy) * side)
        color = tab.color_at(css("canvas"), x, y)
        (color.r, color.g, color.b)
      }))
    }
  }

  rows
}

// These put a cell between the legs, fight over a hind leg, and keep killing the pink cell.
const unruly = [
  "???/?G?/??? divide .B./Y.P/...",
  "???/?P?/??? die",
  "???/?Y?/??? divide .B./.../...",
  "???/?B?/?G? divide .../Y../...",
]

test "extra, missing and restless squares each have their own mark" {
  set_time_limit(120s)
  tab = open_hatchling_with(unruly)
  tab.set_reduced_motion(each(false, true))
  expect drawn_marks(tab) == ["........", "....x!..", ".!!..~!.", "...!.!..", "........"]
  click_square(tab, hatchling, 5, 2)
  expect tab.texts(css(".inspector h3")) == ["This square won't hold still"]
}

test "competing births are starred until one of them has won" {
  set_time_limit(120s)
  tab = open_hatchling_with(unruly)
  tab.type("Timeline", "2")
  expect drawn_marks(tab) == ["........", "........", "........", "........", "........"]
  tab.click("Step back")
  expect drawn_marks(tab) == ["........", "...*....", "........", "........", "........"]
  click_square(tab, hatchling, 3, 1)
  expect tab.texts(css(".inspector h3")) == ["Births are competing here"]
  expect tab.is_visible("Next: born blue by card 3, beating card 4's yellow.")
}

test "an empty square beside the body is marked if a cell keeps coming back to it" {
  set_time_limit(120s)
  tab = open_hatchling_with(["???/?G?/??? divide .P./Y../...", "???/?P?/??? die"])
  expect drawn_marks(tab) == ["........", "...!~!..", ".!!..!!.", "...!.!..", "........"]
}

test "a whole body has no marks, and a wound that heals wrong has them" {
  set_time_limit(120s)
  tab = open_hatchling_with([
    "???/?G?/B?_ divide .../.../.B.",
    "???/?G?/??? divide B.B/Y.P/B.B",
    "???/?P?/??? divide .../B.B/...",
    "???/?Y?/??? divide .../P../...",
  ])
  expect drawn_marks(tab) == ["........", "........", "........", "........", "........"]
  tab.press_in("Timeline", "end")
  expect drawn_marks(tab) == ["........", "........", "........", "....x!..", "........"]
}

test "asking for less motion while a cut tail drifts away leaves no tail behind" {
  set_time_limit(120s)
  tab = open_game()
  finish_hatchling(tab)
  wait(1s)
  tab.type("Timeline", "4")
  wait(300ms)
  tab.set_reduced_motion(true)
  expect drawn_rows(tab) == ["...B.B..", ".__YGPB.", "...B.B.."]
}

// A line of pixels just above the spine, from the tip of the tail to the hind legs.
fn tail_pixels(tab: BrowserTab) -> List<TestColor> {
  wait(500ms)
  ((from, y), (to, _)) = (pixel_of(tab, hatchling, 0.5, 1.85), pixel_of(tab, hatchling, 3.5, 1.85))
  List.filled_by(40, i => tab.color_at(css("canvas"), from + (to - from) * F64(i) / 40.0, y))
}

test "with less motion, a frame looks the same whatever was moving before" {
  set_time_limit(120s)

  // The scissors are closing, the tail is drifting away, or a cell is budding.
  (position, delay) = each(("3", 1s), ("4", 300ms), ("5", 250ms))
  tab = open_game()
  finish_hatchling(tab)
  wait(1s)
  tab.type("Timeline", "2")
  tab.type("Timeline", position)
  wait(delay)
  tab.set_reduced_motion(true)
  interrupted = tail_pixels(tab)
  reload(tab)
  tab.type("Timeline", "2")
  tab.type("Timeline", position)
  expect interrupted == tail_pixels(tab)
}

test "with no cards there's an invitation, and no mark or failure until there's a card" {
  set_time_limit(120s)
  tab = open_hatchling_with([])
  expect drawn_marks(tab) == ["........", "........", "........", "........", "........"]
  tab.click("Run the test")
  click_square(tab, hatchling, 5, 2)
  expect verdict(tab) == "Add a card, and see what the green cell grows into."
  expect tab.count(css(".failed")) == 0 and tab.texts(css(".inspector h3")) == ["An empty square"]
  tab.click("Add a card")
  expect drawn_marks(tab) == ["........", "...!.!..", ".!!!.!!.", "...!.!..", "........"]
  expect tab.count(css(".failed")) == 2 and tab.is_visible("A cell is missing here")
}
