import test_tabs { css, wait }
import ../helpers { is_in_window, medals, open_with, paint }
import ../rules/design { Design }
import ../rules/helpers as samples { newt, newt_cards, padded_newt, solved_lizard, solved_newt }
import ../rules/level { Injury }
import ../rules/levels { komodo, levels }
import ../rules/lizard { Lizard }
import ../rules/puzzle { Puzzle }

with test_tabs

// The largest that a lizard gets, with the widest name and the longest list of stages.
fn giant() -> Lizard {
  design = Design {
    ..Design.of(komodo),
    name: "W".repeat(30),
    injuries: List.filled(5, Injury.lower_front_leg),
  }

  solved_lizard(design, komodo.solution + List.filled(5, komodo.solution[0]))
}

test "the picker tells made, received and draft lizards apart" {
  tab = open_with([
    padded_newt(),
    Lizard.received(Puzzle(newt, newt_cards)),
    Lizard.made(Design.blank(), []),
  ])
  expect [10, 11, 12].map(place => tab.name_of(css(".levels > :nth-child({place}) .kind")))
    == ["made", "received", "draft"]
}

test "thirty lizards fit a laptop and a phone, with the open one in view" {
  set_time_limit(180s)
  (width, height) = each((1280, 720), (360, 740))
  tab = open_with(List.filled(30, giant()))
  tab.resize(width, height)
  wait(1s)
  for target in [css("[aria-selected=true]")[..], "Draw a lizard", "Delete", css("canvas")[..]] {
    expect is_in_window(tab, target, width, height)
  }

  expect not tab.overflows_horizontally(css("html"))
  if width == 1280 { expect is_in_window(tab, "Run the test", width, height) }
  for (opener, closer) in [("Share", "Close"), ("Hint", "Keep trying"), ("Delete", "Keep it")] {
    tab.click(opener)
    expect is_in_window(tab, css("dialog"), width, height)
    expect not tab.overflows_horizontally(css("dialog"))
    tab.click(closer)
  }

  tab.click("Edit")
  expect is_in_window(tab, css(".grid"), width, height)
    and is_in_window(tab, "Play it", width, height)
  expect not tab.overflows_horizontally(css("html"))
  if width == 1280 {
    expect is_in_window(tab, css(".outcome"), width, height)
    expect is_in_window(tab, css(".design-form"), width, height)
  }

  for button in ["Delete", "Delete it"] { tab.click(button) }
  wait(1s)
  expect is_in_window(tab, css("[aria-selected=true]"), width, height)
}

test "the longest list of a draft's problems fits a laptop" {
  tab = open_with([padded_newt()])
  tab.resize(1280, 720)
  for button in ["Edit", "Add a cut", "Add a cut", "Add a cut", "Add a cut"] { tab.click(button) }
  paint(tab, "head", (0, 0), (3, 0))
  paint(tab, "head", (9, 3))
  expect tab.count(css(".problems li")) == 8 and is_in_window(tab, css(".outcome"), 1280, 720)
}

test "leaving a drawing by the arrow keys asks about the medal, and a no keeps the board open" {
  set_time_limit(120s)
  tab = open_with([solved_newt()])
  tab.click("Edit")
  paint(tab, "head", (4, 0))
  newt_tab = css(".levels > :nth-child(10)")
  tab.press_in(newt_tab, "left")
  expect tab.has_text(css("dialog"), "Give up the medal for Newt?")
  tab.press("escape")
  expect tab.count(css("dialog")) == 0 and tab.is_visible("The dish is 7 by 3.")
  tab.press_in(newt_tab, "left")
  tab.click("Give it up")
  expect tab.texts(css(".story h2")) == ["Komodo dragon"] and medals(tab) == ""
  tab.click(newt_tab)
  expect tab.is_visible("Not solved yet")
}
