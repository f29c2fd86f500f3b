import test_tabs { css, wait }
import ./helpers { medals, open_game, open_with, own_names, paint, save_of, take_solution }
import ./rules/helpers as samples { solved_newt }

with test_tabs

test "Share and the question about a medal close when another tab deletes their lizard" {
  set_time_limit(120s)
  tab = open_with([solved_newt("Eft"), solved_newt()])
  if each(true, false) {
    tab.click("Share")
  } else {
    tab.click("Edit")
    paint(tab, "head", (4, 0))
    tab.click("Play it")
  }

  expect tab.has_text(css("dialog"), "Newt")
  other = open_game()
  for button in ["Delete", "Delete it"] { other.click(button) }
  wait(250ms)
  expect tab.count(css("dialog")) == 0
  expect own_names(tab) == ["Eft"] and medals(tab) == "★"
}

test "Share stays open, with the same link, when another lizard is deleted" {
  set_time_limit(120s)
  tab = open_with([solved_newt("Eft"), solved_newt()])
  tab.click("Share")
  link = tab.value("Link")
  other = open_game()
  for button in [css(".levels .name", text: "Eft")[..], "Delete", "Delete it"] {
    other.click(button)
  }

  wait(250ms)
  expect tab.texts(css("dialog h2")) == ["Share Newt"] and tab.value("Link") == link
}

test "whatever is open about a lizard closes with its deletion, and no answer reaches another" {
  set_time_limit(240s)
  is_heard = each(false, true)
  tab = open_with([solved_newt("Eft")])

  // With an earlier stack, the hatchling has all that a dialog or a menu could turn to.
  tab.click("Hatchling")
  take_solution(tab)
  tab.click("Start over")
  progress = tab.stored(:local, "progress")
  var doomed = solved_newt()
  doomed.set_aside(copy doomed.cards[..1])
  without_newt = save_of([solved_newt("Eft")])
  var strays = List<Text>()
  for (opener, answer) in [
    ("Share", "Close"),
    ("Hint", "The whole solution"),
    ("Delete", "Delete it"),
    ("Earlier stacks", "Bring back stack 1 (1 card)"),
    ("Card 1: top neighbor", "Any cell"),
    ("Play it", "Give it up"),
    ("Copy", "Give it up"),
  ] {
    tab.store(:local, "lizards", save_of([solved_newt("Eft"), doomed]))
    tab.click(css(".levels .name", text: "Newt"))
    if answer == "Give it up" {
      tab.click("Edit")
      paint(tab, "head", (4, 0))
    }

    tab.click(opener)
    expect tab.is_visible(answer)
    tab.store(:local, "lizards", without_newt, is_heard: is_heard)
    if not is_heard { tab.click(answer) }
    wait(250ms)
    is_open = not tab.texts(css("dialog, [role=menu]")).is_empty()
    saves = ["progress", "lizards"].map(key => tab.stored(:local, key))
    if is_open or saves != [progress, some(without_newt)] { strays.push(opener) }
    tab.press("escape")
  }

  expect strays == []
}
