// The player's own lizards. They're saved apart from the nine, so nothing here can touch those.
import json { Json }
import ./link { write_link }
import ./lizard { Lizard }
import ./puzzle { Puzzle }

// The lizards are keyed by id, oldest first. An id is never used for another lizard, so a tab that
// missed a deletion can't take a new one for the one that it has open.
pub type Collection { pub readonly lizards: Map<Text, Lizard> = Map(), last_number: Int = 0 }

pub Collection is Json

// A received lizard that isn't saved with the others yet. `place` puts the arrivals in order.
pub data Arrival { id: Text, lizard: Lizard, place: Int }

pub Arrival is Json { is_saved = true }

// No lizard but this one has been added, changed or removed.
spec fn keeps_others(before: Collection, after: Collection, id: Str) -> Bool {
  every other: Text {
    other == id or after.lizards.get(other) == before.lizards.get(other)
  }
}

pub fn Collection.new() -> Collection { Collection {} }

// Returns the new lizard's id.
pub fn Collection.add(edit self, take lizard: Lizard) -> Text {
  claim not (old @lizards).has(result) and @lizards.get(result) == old lizard
  claim keeps_others(old self, self, result)

  @last_number = @next_number()
  id = numbered_id(@last_number)
  @lizards[id] = lizard
  id
}

fn numbered_id(number: Int) -> Text { "own-{number}" }

fn Collection.next_number(self) -> Int {
  claim not @lizards.has(numbered_id(result))

  var number = @last_number + 1
  while @lizards.has(numbered_id(number)) { number += 1 }
  number
}

// The id of the lizard that came by this puzzle's link, if it has been received before.
pub fn Collection.find_received(self, puzzle: Puzzle) -> Text? {
  claim (result is not none) == @lizards.any((_, earlier) => earlier.came_as(puzzle))
  claim if result is some(id) { @lizards.get(id) is some(found) and found.came_as(puzzle) }

  for id, lizard in @lizards {
    if lizard.came_as(puzzle) { return id }
  }

  none
}

// A new lizard's link is its id, so tabs that haven't heard from each other agree on that. Only an
// edited save can hold a different lizard under it. That one mustn't be replaced, so this is then
// none, and the new one is numbered like a made one.
fn Collection.link_as_id(self, puzzle: Puzzle) -> Text? {
  link = write_link(puzzle)
  if @lizards.has(link) { none } else { link }
}

// Returns the id of the lizard, which is added unless it has been received before.
pub fn Collection.receive(edit self, puzzle: Puzzle) -> Text {
  claim @lizards.get(result) is some(found) and found.came_as(puzzle)
  claim if (old @lizards).any((_, earlier) => earlier.came_as(puzzle)) {
    identical(self, old self)
  } else {
    not (old @lizards).has(result)
      and @lizards.get(result) == Lizard.received(puzzle)
      and keeps_others(old self, self, result)
      and (result == write_link(puzzle) or (old @lizards).has(write_link(puzzle)))
  }

  if @find_received(puzzle) is some(id) { return id }
  id = @link_as_id(puzzle) else return @add(Lizard.received(puzzle))
  @lizards[id] = Lizard.received(puzzle)
  id
}

// What `receive` would add for a new lizard, to be saved apart from the others.
pub fn Collection.arrival_for(self, puzzle: Puzzle, place: Int) -> Arrival {
  claim not @lizards.has(result.id) and result.lizard == Lizard.received(puzzle)
  claim result.id == write_link(puzzle) or @lizards.has(write_link(puzzle))

  id = @link_as_id(puzzle) else numbered_id(@next_number())
  Arrival { id, lizard: Lizard.received(puzzle), place }
}

pub fn Collection.with_arrivals(self, arrivals: [Arrival]) -> Collection {
  // Each is kept, no lizard is lost or replaced by one, and nothing else is added.
  claim every arrival in arrivals { result.lizards.has(arrival.id) }
  claim every id, lizard in @lizards { result.lizards.get(id) == lizard }
  claim every id, lizard in result.lizards {
    @lizards.has(id) or any arrival in arrivals { arrival.id == id and arrival.lizard == lizard }
  }

  var all = copy self
  for arrival in arrivals {
    if not all.lizards.has(arrival.id) { all.lizards[arrival.id] = arrival.lizard }
  }

  all
}

// Another tab may have deleted the lizard, and then this does nothing.
pub fn Collection.change(edit self, id: Str, change: pure fn(edit Lizard)) {
  claim keeps_others(old self, self, id) and @lizards.has(id) == (old @lizards).has(id)

  if edit @lizards.get(id) is some(lizard) { change(edit lizard) }
}

pub fn Collection.remove(edit self, id: Str) {
  claim keeps_others(old self, self, id) and not @lizards.has(id)

  @lizards.retain((other, _) => other != id)
}
