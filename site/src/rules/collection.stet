// The player's own lizards. They're saved apart from the nine, so nothing here can touch those.
import json { Json }
import ./lizard { Lizard }
import ./puzzle { Puzzle }

// The lizards are keyed by id, oldest first. An id is never used again, so a tab that missed a
// deletion can't take a new lizard for the one that it has open.
pub type Collection { pub readonly lizards: Map<Text, Lizard> = Map(), last_number: Int = 0 }

pub Collection is Json

pub fn Collection.new() -> Collection { Collection {} }

// Returns the new lizard's id.
pub fn Collection.add(edit self, take lizard: Lizard) -> Text {
  loop {
    @last_number += 1
    id = "own-{@last_number}"
    if @lizards.has(id) { continue }
    @lizards[id] = lizard
    return id
  }
}

// Returns the id of the lizard, which is added unless it has been received before.
pub fn Collection.receive(edit self, puzzle: Puzzle) -> Text {
  for id, lizard in @lizards {
    if lizard.came_as(puzzle) { return id }
  }

  @add(Lizard.received(puzzle))
}

// Another tab may have deleted the lizard, and then this does nothing.
pub fn Collection.change(edit self, id: Str, change: pure fn(edit Lizard)) {
  if edit @lizards.get(id) is some(lizard) { change(edit lizard) }
}

pub fn Collection.remove(edit self, id: Str) { @lizards.retain((other, _) => other != id) }
