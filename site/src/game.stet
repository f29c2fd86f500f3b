// The level that's open.
import storage
import ./desk
import ./nine
import ./shelf
import ./workshop
import ./rules/design { Design }
import ./rules/level { Level }
import ./rules/levels { levels }
import ./rules/lizard { Lizard }
import ./rules/puzzle { Puzzle }

pub live lizards = shelf.collection.lizards

// This has a key of its own, so that opening a link can't save over another tab's cards or medals.
live last_opened = storage.slot("open_level", Text(""))

var open_id: Text = @last_opened.found else nine.progress.open_level

// This is none while one of the nine is open.
pub live lizard: Lizard? = @lizards.get(@open_id)

pub live level: Level =
  @lizard?.level(@open_id) else levels.first_where(level => level.id == @open_id) else levels[0]

pub live design: Design = @lizard?.design else Design.of(@level)

// A deleted lizard gets its id back if its link is opened again, which mustn't turn this tab to it.
task let_go_of_deleted_lizard {
  run while @open_id != @level.id

  @open_id = @level.id
}

pub action open_level(id: Text) {
  skip if running

  if id != @level.id and await workshop.leave() { show(id) }
}

pub fn add_lizard(lizard: Lizard) { show(shelf.change(it => it.add(copy lizard))) }

// A drawing that's in hand stays as it is, to be finished later.
pub fn receive(puzzle: Puzzle) { show(shelf.receive(puzzle)) }

pub fn delete_lizard(id: Text) {
  shelf.change(it => it.remove(id))
  if id == @open_id { show(levels[0].id) }
}

fn show(id: Text) {
  workshop.close()
  @open_id = id
  @last_opened.set(id)
  desk.set_up()
}

pub fn change_lizard(change: pure fn(edit Lizard)) {
  id = copy @open_id
  shelf.change(it => it.change(id, change))
}

pub fn follow_other_tab() {
  if desk.is_outdated {
    workshop.forget_changes()
    desk.set_up()
  } else {
    desk.follow_saved_cards()
  }
}
