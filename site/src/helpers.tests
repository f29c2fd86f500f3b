import test_tabs { BrowserTab, css, open_tab }

pub fn open_game() -> BrowserTab {
  tab = open_tab("/")
  tab.set_frame_rate(4)
  tab
}

pub fn verdict(tab: BrowserTab) -> Text { tab.texts(css(".verdict")).join("") }

// Adds the card that the first level lacks.
pub fn finish_hatchling(tab: BrowserTab) {
  tab.click("Add a card")
  tab.click("Card 3: left daughter")
  tab.click("A pink daughter")
}
