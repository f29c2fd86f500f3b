// The player's own lizards. They're saved apart from the nine, so nothing here can touch those.
import json { Json }
import ./link { write_link }
import ./lizard { Lizard }
import ./puzzle { Puzzle }

// The lizards are keyed by id, oldest first. An id is never used for another lizard, so a tab that
// missed a deletion can't take a new one for the one that it has open.
pub type Collection { pub readonly lizards: Map<Text, Lizard> = Map(), last_number: Int = 0 }

pub Collection is Json

// A received lizard that isn't saved with the others yet. `place` puts the arrivals in order.
pub data Arrival { id: Text, lizard: Lizard, place: Int }

pub Arrival is Json { is_saved = true }

// No lizard but this one has been added, changed or removed.
spec fn keeps_others(before: Collection, after: Collection, id: Str) -> Bool {
  every other: Text {
    other == id or after.lizards.get(other) == before.lizards.get(other)
  }
}

pub fn Collection.new() -> Collection { Collection {} }

// Returns the new lizard's id.
pub fn Collection.add(edit self, take lizard: Lizard) -> Text {
  claim not (old @lizards).has(result) and @lizards.get(result) == old lizard
  claim keeps_others(old self, self, result)

  loop {
    @last_number += 1
    id = "own-{@last_number}"
    if @lizards.has(id) { continue }
    @lizards[id] = lizard
    return id
  }
}

// Returns the id of the lizard, which is added unless it has been received before.
pub fn Collection.receive(edit self, puzzle: Puzzle) -> Text {
  claim @lizards.get(result) is some(found) and found.came_as(puzzle)
  claim if (old @lizards).any((_, earlier) => earlier.came_as(puzzle)) {
    identical(self, old self)
  } else {
    not (old @lizards).has(result)
      and @lizards.get(result) == Lizard.received(puzzle)
      and keeps_others(old self, self, result)
      and (result == write_link(puzzle) or (old @lizards).has(write_link(puzzle)))
  }

  for id, lizard in @lizards {
    if lizard.came_as(puzzle) { return id }
  }

  // Its link is its id, so tabs that haven't heard from each other agree on that.
  link = write_link(puzzle)
  if @lizards.has(link) { return @add(Lizard.received(puzzle)) }
  @lizards[link] = Lizard.received(puzzle)
  link
}

pub fn Collection.with_arrivals(self, arrivals: [Arrival]) -> Collection {
  // Each is kept, no lizard is lost or replaced by one, and nothing else is added.
  claim every arrival in arrivals { result.lizards.has(arrival.id) }
  claim every id, lizard in @lizards { result.lizards.get(id) == lizard }
  claim every id, lizard in result.lizards {
    @lizards.has(id) or any arrival in arrivals { arrival.id == id and arrival.lizard == lizard }
  }

  var all = copy self
  for arrival in arrivals {
    if not all.lizards.has(arrival.id) { all.lizards[arrival.id] = arrival.lizard }
  }

  all
}

// Another tab may have deleted the lizard, and then this does nothing.
pub fn Collection.change(edit self, id: Str, change: pure fn(edit Lizard)) {
  claim keeps_others(old self, self, id) and @lizards.has(id) == (old @lizards).has(id)

  if edit @lizards.get(id) is some(lizard) { change(edit lizard) }
}

pub fn Collection.remove(edit self, id: Str) {
  claim keeps_others(old self, self, id) and not @lizards.has(id)

  @lizards.retain((other, _) => other != id)
}
