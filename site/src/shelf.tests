import json
import test_tabs { BrowserTab, css, open_blank_tab, wait }
import ./helpers {
  Save, address_of, card_count, friend_at, medals, open_with, own_names, reload, save_in, save_of,
}
import ./rules/design { Design }
import ./rules/helpers as samples { newt, newt_cards, padded_newt, solved_lizard, solved_newt }
import ./rules/lizard { Lizard }

with test_tabs

fn link_to(name: Str) -> Text {
  address_of(solved_lizard(Design { ..newt, name }, newt_cards))
}

// A browser of its own keeps this tab from seeing what any other saves meanwhile.
fn open_apart(address: Str, save: Save, browser: Str) -> BrowserTab {
  tab = open_blank_tab(browser: browser)
  for key, text in save { tab.store(:local, key, text) }
  tab.visit(address)
  tab.set_frame_rate(4)
  tab
}

// This is how a browser settles saves that were made at once: each key gets its last writer's text.
fn land_saves(tabs: [BrowserTab], before: Save) -> Save {
  var after = copy before
  for tab in tabs {
    for key, text in save_in(tab) {
      if before.get(key) != text { after[key] = text }
    }
  }

  for tab in tabs {
    for key, text in after { tab.store(:local, key, text) }
  }

  wait(250ms)
  after
}

test "whichever saves land last, links lose no lizard, and nothing that another tab did meanwhile" {
  set_time_limit(240s)
  names: List<Text> = ["Eft", "Olm", "Eft"]
  (buttons, kept, stars) = each(
    ("Hint/The whole solution", "Newt", "★★"),
    ("Newt/Copy/Play it", "Newt/Newt copy", "★★"),
    ("Newt/Delete/Delete it", "", ""),
  )
  var before = Save()
  before["lizards"] = save_of([solved_newt()])
  player = open_apart("/", before, "player")
  for button in buttons.split('/') {
    player.click(if button == "Newt" { css(".levels .name", text: button) } else { button })
  }

  player.press_in("Timeline", "end")
  guests = List.filled_by(names.size, i => open_apart(link_to(names[i]), before, "guest {i}"))
  tabs = each([player] + guests, guests.reversed() + [player])
  later = open_apart("/", land_saves(tabs, before), "later")
  expect guests.flat_map(tab => tab.texts(css(".story h2"))) == names
  wanted = "Eft/Olm/{kept}".split('/').list().filter(name => not name.is_empty()).sorted()
  for tab in tabs + [later] {
    expect own_names(tab).sorted().join("/") == wanted.join("/") and medals(tab) == stars
  }
}

test "received lizards keep their order and their cards among those that are made later" {
  set_time_limit(120s)
  tab = open_with([padded_newt()])
  for name in ["Olm", "Eft", "Olm"] { tab.visit(link_to(name)) }
  expect own_names(tab) == ["Newt", "Olm", "Eft"]
  for button in ["Add a card", "Draw a lizard"] { tab.click(button) }
  for name in ["Axolotl", "Olm"] { tab.visit(link_to(name)) }
  reload(tab)
  expect own_names(tab) == ["Newt", "Olm", "Eft", "My lizard", "Axolotl"]
  expect tab.texts(css(".story h2")) == ["Olm"] and card_count(tab) == "1 of 4"
}

test "a lizard that was received into an older save isn't added again" {
  var older = Collection()
  _ = older.add(Lizard.received(Puzzle(newt, newt_cards)))
  before = Map.of([Text("lizards")], key => (key, json.encode(older)))
  tab = open_apart(link_to("Newt"), before, "friend")
  expect own_names(tab) == ["Newt"] and tab.texts(css(".story h2")) == ["Newt"]
}

test "a tab that lost its lizard to a deletion stays put when the link is opened again" {
  set_time_limit(120s)
  (one, other) = (friend_at(link_to("Eft")), friend_at(link_to("Eft")))
  for button in ["Delete", "Delete it"] { other.click(button) }
  wait(250ms)
  expect own_names(one).is_empty()
  other.visit(link_to("Eft"))
  wait(250ms)
  expect own_names(one) == ["Eft"] and one.texts(css(".story h2")) == ["Hatchling"]
}

test "a tab that missed the deletion of a new arrival doesn't bring it back" {
  tab = friend_at(link_to("Eft"))
  for key in tab.stored_keys(:local) { tab.store(:local, key, none, is_heard: false) }
  tab.click("Add a card")
  expect own_names(tab).is_empty() and card_count(tab) == "2 of 4"
}

test "full storage gives a notice, and loses no lizard that had arrived before" {
  set_time_limit(120s)
  tab = friend_at(link_to("Eft"))
  tab.set_storage_full(true)
  tab.visit(link_to("Olm"))
  expect tab.has_text(css("[role=alert]"), "couldn't be saved")
  tab.click("Add a card")
  expect own_names(tab) == ["Eft", "Olm"] and card_count(tab) == "1 of 4"
  reload(tab)
  expect own_names(tab) == ["Eft"]
}

test "a damaged arrival hides no other, and its link brings it back at the end of the row" {
  set_time_limit(120s)
  eft = address_of(solved_newt("Eft"))
  tab = friend_at(eft)
  tab.visit(address_of(solved_newt("Olm")))
  tab.store(:local, "arrival/{eft["/#".size..]}", "[oops", is_heard: false)
  reload(tab)
  expect own_names(tab) == ["Olm"]
  tab.visit(eft)
  reload(tab)
  expect own_names(tab) == ["Olm", "Eft"] and tab.texts(css(".story h2")) == ["Eft"]
}

test "a link doesn't replace another lizard that an edited save holds under its id" {
  set_time_limit(120s)
  eft = address_of(solved_newt("Eft"))
  var before = Save()
  before["lizards"] = save_of([solved_newt()]).replace("own-1", eft["/#".size..])
  tab = open_apart(eft, before, "friend")
  expect own_names(tab) == ["Newt", "Eft"] and tab.texts(css(".story h2")) == ["Eft"]
  expect save_in(tab).has("arrival/own-2") and save_in(tab)["lizards"] == before["lizards"]
  tab.visit(eft)
  expect own_names(tab) == ["Newt", "Eft"] and medals(tab) == "★"
}

test "an arrival that's deleted while storage is full stays away, and the others stay" {
  set_time_limit(120s)
  tab = friend_at(link_to("Eft"))
  tab.visit(link_to("Olm"))
  tab.set_storage_full(true)
  for button in ["Delete", "Delete it"] { tab.click(button) }
  expect own_names(tab) == ["Eft"]
  reload(tab)
  expect own_names(tab) == ["Eft"]
}
