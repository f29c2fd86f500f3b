import json
import test_tabs { BrowserTab, css, open_tab }
import ./rules/card { Card }
import ./rules/collection { Collection }
import ./rules/design { Design }
import ./rules/helpers { newt, unsolved_lizard }
import ./rules/level { Level }
import ./rules/levels { hatchling }
import ./rules/link { spell }
import ./rules/lizard { Lizard }
import ./rules/notation { read_card }
import ./rules/progress { Progress }

pub fn open_game() -> BrowserTab {
  tab = open_tab("/")
  tab.set_frame_rate(4)
  tab
}

// The page hears this as another tab's save.
pub fn save_cards(tab: BrowserTab, level: Level, cards: [Card]) {
  var progress = Progress()
  progress.set_cards(level, level.given, cards)
  tab.store(:local, "progress", json.encode(progress))
}

fn reload_at(tab: BrowserTab, id: Text) {
  tab.store(:local, "open_level", json.encode(id))
  reload(tab)
}

// Opens the game as a player left it, on one of the nine with these cards.
pub fn open_level_with(level: Level, cards: [Card]) -> BrowserTab {
  tab = open_game()
  save_cards(tab, level, cards)
  reload_at(tab, level.id)
  tab
}

pub fn open_hatchling_with(cards: [Str]) -> BrowserTab {
  open_level_with(hatchling, cards.map(read_card))
}

pub type Save = Map<Text, Text>

pub fn save_in(tab: BrowserTab) -> Save {
  Map.of(tab.stored_keys(:local), key => (key, tab.stored(:local, key) else ""))
}

pub fn save_of(lizards: [Lizard]) -> Text {
  var collection = Collection()
  for lizard in lizards { _ = collection.add(lizard) }
  json.encode(collection)
}

// Opens the game on the last of these lizards.
pub fn open_with(lizards: [Lizard]) -> BrowserTab {
  tab = open_game()
  tab.store(:local, "lizards", save_of(lizards))
  reload_at(tab, "own-{lizards.size}")
  tab
}

// Opens a newt that the player has made, and wins it for the first time with these cards.
pub fn open_and_win(cards: [Card], design: Design = newt) -> BrowserTab {
  tab = open_with([unsolved_lizard(design, cards)])
  tab.press_in("Timeline", "end")
  expect tab.is_visible("It regrows!")
  tab
}

pub fn reload(tab: BrowserTab) {
  tab.reload()
  tab.set_frame_rate(4)
}

pub fn shared_address(tab: BrowserTab) -> Text {
  tab.click("Share")
  link = tab.value("Link")
  expect link.size < 2000
  tab.click("Close")
  "/#{link.cut('#').1 else ""}"
}

// The address that Share would give for a solved lizard, without opening it.
pub fn address_of(lizard: Lizard) -> Text {
  "/#{spell(lizard.design, lizard.solution() else panic("it's solved"))}"
}

pub fn friend_at(address: Str) -> BrowserTab {
  tab = open_tab(address, browser: "friend")
  tab.set_frame_rate(4)
  tab
}

pub fn medals(tab: BrowserTab) -> Text { tab.texts(css(".medal")).join("") }

pub fn card_count(tab: BrowserTab) -> Text { tab.texts(css(".count")).join("") }

pub fn own_names(tab: BrowserTab) -> List<Text> { tab.texts(css(".levels .name"))[9..] }

pub fn earlier_stacks(tab: BrowserTab) -> List<Text> {
  if not tab.is_visible("Earlier stacks") { return [] }
  tab.click("Earlier stacks")
  listed = tab.texts(css("[role=menuitem]"))
  tab.press("escape")
  listed
}

// Each label comes after its card's number.
pub fn idle_labels(tab: BrowserTab) -> List<Text> {
  (numbers, labels) = (tab.texts(css(".idle + .rank")), tab.texts(css(".idle")))
  List.filled_by(labels.size, i => "{numbers[i]}: {labels[i]}")
}

pub fn verdict(tab: BrowserTab) -> Text { tab.texts(css(".verdict")).join("") }

pub fn is_in_window(tab: BrowserTab, target: Str, width: Int, height: Int) -> Bool {
  box = tab.bounding_box(target)
  0.0 <= box.x
    and box.x + box.width <= F64(width)
    and 0.0 <= box.y
    and box.y + box.height <= F64(height)
}

pub fn take_solution(tab: BrowserTab) {
  for button in ["Hint", "The whole solution"] { tab.click(button) }
}

// Adds the card that the first level lacks.
pub fn finish_hatchling(tab: BrowserTab) {
  tab.click("Add a card")
  tab.click("Card 3: left daughter")
  tab.click("A pink daughter")
}

fn size_of(level: Level) -> (Int, Int) {
  dish = level.silhouette.start
  (dish.rows[0].size, dish.rows.size)
}

pub fn pixel_of(tab: BrowserTab, level: Level, column: F64, row: F64) -> (F64, F64) {
  pixel_in_dish(tab, size_of(level), column, row)
}

// Where the middle of a square is on the canvas. This measures from the center, unlike Layout.
pub fn pixel_in_dish(tab: BrowserTab, size: (Int, Int), column: F64, row: F64) -> (F64, F64) {
  box = tab.bounding_box(css("canvas"))
  (columns, rows) = (F64(size.0), F64(size.1))
  side = min(box.width / (columns + 0.3), box.height / (rows + 0.3))
  (
    box.width / 2.0 + (column - (columns - 1.0) / 2.0) * side,
    box.height / 2.0 + (row - (rows - 1.0) / 2.0) * side,
  )
}

pub fn click_square(tab: BrowserTab, level: Level, column: Int, row: Int) {
  click_in_dish(tab, size_of(level), column, row)
}

pub fn click_in_dish(tab: BrowserTab, size: (Int, Int), column: Int, row: Int) {
  (x, y) = pixel_in_dish(tab, size, F64(column), F64(row))
  tab.point_at(css("canvas"), x, y)
  tab.pointer_down()
  tab.pointer_up()
}

// Where the middle of a square is on the drawing's grid.
pub fn point_in_grid(tab: BrowserTab, column: Int, row: Int) -> (F64, F64) {
  side = tab.bounding_box(css(".grid")).width / 14.0
  ((F64(column) + 0.5) * side, (F64(row) + 0.5) * side)
}

// Drags a brush from one square to another, in a single move.
pub fn paint(tab: BrowserTab, brush: Str, from: (Int, Int), to: (Int, Int)? = none) {
  tab.click(css(".brushes .words", text: brush))
  (x, y) = point_in_grid(tab, from.0, from.1)
  tab.point_at(css(".grid"), x, y)
  tab.pointer_down()
  if to is some((column, row)) {
    (end_x, end_y) = point_in_grid(tab, column, row)
    tab.point_at(css(".grid"), end_x, end_y)
  }

  tab.pointer_up()
}
