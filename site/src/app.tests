import test_tabs { css, open_tab }

with test_tabs

test "the page opens on the hatchling, and any lizard can be picked" {
  tab = open_tab("/")
  expect tab.texts(css(".story h2")) == ["Hatchling"]
  tab.click("Gecko")
  expect tab.texts(css(".story h2")) == ["Gecko"]
}

test "a card can be added, edited, removed and brought back" {
  tab = open_tab("/")
  tab.click("Add a card")
  expect tab.texts("Card 3: color") == ["A yellow cell"]
  tab.click("Card 3: top neighbor")
  tab.click("Empty")
  tab.type("Card 3: action", "Change color")
  expect tab.texts("Card 3: new color") == ["A green cell"]
  tab.click("Remove card 1")
  expect tab.texts(css(".count")) == ["2 of 4"] and tab.texts("Card 2: top neighbor") == ["Empty"]
  tab.click("Undo")
  expect tab.texts(css(".count")) == ["3 of 4"] and tab.texts("Card 3: top neighbor") == ["Empty"]
  tab.click("Redo")
  expect tab.texts(css(".count")) == ["2 of 4"]
}

test "a full stack takes no more, and Undo doesn't reach into another level" {
  tab = open_tab("/")
  tab.click("Add a card")
  tab.click("Add a card")
  expect tab.is_disabled("The stack is full")
  tab.click("Gecko")
  expect tab.is_disabled("Undo") and tab.texts(css(".count")) == ["0 of 10"]
}
