import test_tabs { BrowserTab, css, wait }
import ../helpers { click_square, finish_hatchling, open_game, pixel_of }

with test_tabs

// Reads the hatchling's dish back from the canvas, a little to the right of each nucleus.
fn drawn_rows(tab: BrowserTab, at_centers: Bool = false) -> List<Text> {
  wait(1s)
  [1, 2, 3].map(
    row => List
      .filled_by(8, column => {
        is_slim = row != 2 or column == 1
        offset = if at_centers { 0.0 } else if is_slim { 0.11 } else { 0.2 }
        (x, y) = pixel_of(tab, 0, F64(column) + offset, F64(row))
        color = tab.color_at(css("canvas"), x, y)
        match (color.r, color.g, color.b) {
          (0x8f, 0xdc, 0x5a) => "G"
          (0xff, 0xd0, 0x4d) => "Y"
          (0x62, 0xbd, 0xff) => "B"
          (0xf7, 0x9a, 0xe0) => "P"
          (0x35, 0x54, 0x4c) => "_"
          (0xff, 0x7a, 0x66) => "!"
          else => "."
        }
      })
      .join("")
  )
}

test "the canvas shows each cell's color, the silhouette and what's missing from it" {
  set_time_limit(120s)
  tab = open_game()
  tab.set_reduced_motion(true)
  expect drawn_rows(tab) == ["...B.B..", ".__YGPB.", "...B.B.."]
  expect drawn_rows(tab, at_centers: true) == ["........", ".!!.....", "........"]
  finish_hatchling(tab)
  expect drawn_rows(tab) == ["...B.B..", ".BPYGPB.", "...B.B.."]
  tab.type("Timeline", "7")
  expect drawn_rows(tab) == ["...B.B..", ".BPYGPB.", "...B._.."]
}

test "a thread runs from a clicked foot to its parent, and not to the cell that it touches" {
  tab = open_game()
  click_square(tab, 0, 5, 1)
  wait(1s)
  for (column, is_on_thread) in [(4.3, true), (5.0, false)] {
    (x, y) = pixel_of(tab, 0, column, 1.7)
    color = tab.color_at(css("canvas"), x, y)
    expect ((color.r, color.g, color.b) == (0xff, 0xfb, 0xe8)) == is_on_thread
  }
}
