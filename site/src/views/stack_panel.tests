import test_tabs { css }
import ../helpers { click_in_dish, idle_labels, open_and_win }
import ../rules/design { Design }
import ../rules/helpers as samples { card_a, card_b, drawing_of, guarded_cards, newt, pink_dies }
import ../rules/notation { read_card }

with test_tabs

test "idle cards are labeled only while the win is on show" {
  tab = open_and_win([pink_dies, card_a, pink_dies, card_b].map(read_card))
  expect idle_labels(tab) == ["1: Idle", "3: Idle"]
  tab.click("Step back")
  expect idle_labels(tab).is_empty()
  tab.click("Step forward")
  tab.click("Remove card 1")
  expect idle_labels(tab) == ["2: Idle"]
  tab.click("Remove card 3")
  expect idle_labels(tab).is_empty()
}

test "an idle card that the win needs is labeled as such" {
  tab = open_and_win([read_card(pink_dies)] + guarded_cards)
  expect idle_labels(tab) == ["1: Idle", "3: Idle, but needed"]
}

test "a label from a clicked square comes first, and the other idle cards keep theirs" {
  // The head sends a yellow daughter to the tail's square too, but the first card wins that birth.
  seconder = "???/?B?/??? divide .../Y../..."
  cards = ["???/?G?/??? divide .../..Y/...", "???/?Y?/??? divide .../..B/...", seconder, pink_dies]
  tab = open_and_win(cards.map(read_card), design: Design {
    ..newt,
    drawing: drawing_of("#th", 0, 0),
  })

  expect idle_labels(tab) == ["3: Idle", "4: Idle"]
  click_in_dish(tab, (5, 3), 2, 1)
  expect tab.texts(css(".blamed .rank")) == ["1", "3"] and idle_labels(tab) == ["4: Idle"]
  tab.click("Close the inspector")
  expect idle_labels(tab) == ["3: Idle", "4: Idle"]
}
