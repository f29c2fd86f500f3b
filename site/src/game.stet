// Which lizard is open.
import storage
import ./nine
import ./shelf
import ./rules/design { Design }
import ./rules/level { Level }
import ./rules/levels { levels }
import ./rules/lizard { Lizard }

// This has a key of its own, so that opening a link can't save over another tab's cards or medals.
live last_opened = storage.slot("open_level", Text(""))

pub var open_id: Text = @last_opened.found else nine.progress.open_level

// This is none while one of the nine is open.
pub live lizard: Lizard? = shelf.lizards.get(@open_id)

pub live level: Level =
  @lizard?.level(@open_id) else levels.first_where(level => level.id == @open_id) else levels[0]

pub live design: Design = @lizard?.design else Design.of(@level)

// A deleted lizard gets its id back if its link is opened again, which mustn't turn this tab to it.
task let_go_of_deleted_lizard {
  run while @open_id != @level.id

  @open_id = @level.id
}

// This starts nothing over, so the page goes through navigation.stet, which does.
pub fn set_open_id(id: Text) {
  @open_id = id
  @last_opened.set(id)
}

pub fn change_lizard(change: pure fn(edit Lizard)) {
  id = copy @open_id
  shelf.change(it => it.change(id, change))
}
