// Turns the page from one lizard to another, adds and deletes them, and follows other tabs.
//
// Each of those leaves something out of date. The workshop and the desk each reset their own state,
// and `turn_to` and `follow_other_tab` say which of them has to.
import ./desk
import ./game
import ./lifetime
import ./shelf
import ./workshop
import ./rules/card { Card }
import ./rules/design { Design }
import ./rules/levels { hatchling }
import ./rules/lizard { Lizard }
import ./rules/puzzle { Puzzle }

fn turn_to(id: Text) {
  workshop.close()
  game.set_open_id(id)
  desk.set_up()
}

// Another tab may have redrawn or deleted the open lizard, or else edited its cards.
pub fn follow_other_tab() {
  if desk.is_outdated {
    workshop.reset_stroke_and_undo()
    desk.set_up()
  } else {
    desk.follow_saved_cards()
  }
}

pub action open_level(id: Text) {
  skip if running

  if id != game.challenge.id and await workshop.leave() { turn_to(id) }
}

pub action start_blank() {
  skip if running

  if await workshop.leave() { start_drawing(Design.blank(), []) }
}

pub action start_copy() {
  skip if running

  await lifetime.ask_then(
    () => await workshop.leave(),
    () => start_drawing(game.design.copied(), desk.cards),
  )
}

fn start_drawing(design: Design, cards: [Card]) {
  made = Lizard.made(design, cards)
  turn_to(shelf.change(it => it.add(copy made)))
  workshop.open()
}

// A drawing that's in hand stays as it is, to be finished later.
pub fn receive(puzzle: Puzzle) { turn_to(shelf.receive(puzzle)) }

pub fn delete_lizard(id: Text) {
  shelf.change(it => it.remove(id))
  if id == game.open_id { turn_to(hatchling.id) }
}
