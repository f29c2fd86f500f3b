import test_tabs { css, open_tab }

with test_tabs

test "the page opens on the hatchling, and any lizard can be picked" {
  tab = open_tab("/")
  expect tab.texts(css(".story h2")) == ["Hatchling"]
  tab.click("Gecko")
  expect tab.texts(css(".story h2")) == ["Gecko"]
}
