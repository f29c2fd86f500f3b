// Which lizard is open.
import storage
import ./nine
import ./shelf
import ./rules/challenge { Challenge }
import ./rules/design { Design }
import ./rules/level { Level }
import ./rules/levels { hatchling, levels }
import ./rules/lizard { Lizard }

// This has a key of its own, so that opening a link can't save over another tab's cards or medals.
live last_opened = storage.slot("open_level", Text(""))

pub var open_id: Text = @last_opened.found else nine.progress.open_level

pub type Origin = built_in(Level) | own(Lizard)

// An id that names nothing, such as a deleted lizard's, opens the first level.
pub live origin: Origin = if shelf.lizards.get(@open_id) is some(found) {
  :own(found)
} else {
  :built_in(levels.first_where(level => level.id == @open_id) else hatchling)
}

// This is none while one of the nine is open.
pub live lizard: Lizard? = if @origin is :own(found) { found } else { none }

pub live challenge: Challenge = match @origin {
  :built_in(level) => Challenge.of_level(level)
  :own(found) => Challenge.of_lizard(@open_id, found)
}

pub live design: Design = match @origin {
  :built_in(level) => Design.of(level)
  :own(found) => found.design
}

// A deleted lizard gets its id back if its link is opened again, which mustn't turn this tab to it.
task let_go_of_deleted_lizard {
  run while @open_id != @challenge.id

  @open_id = @challenge.id
}

// This starts nothing over, so the page goes through navigation.stet, which does.
pub fn set_open_id(id: Text) {
  @open_id = id
  @last_opened.set(id)
}

pub fn change_lizard(change: pure fn(edit Lizard)) {
  id = copy @open_id
  shelf.change(it => it.change(id, change))
}
