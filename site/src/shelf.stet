// Keeps the player's own lizards in the browser.
//
// If two tabs write one key at the same moment, one write is lost, and links are often opened
// together. So a link's lizard arrives under a key of its own, and moves in with the others when
// the player next changes any of them.
import json
import storage
import ./navigation
import ./rules/collection { Arrival, Collection }
import ./rules/puzzle { Puzzle }

const arrival_prefix = "arrival/"

live saved = storage.slot("lizards", Collection(), on.outside_change: navigation.follow_other_tab())
live other_tabs = storage.watch(arrival_prefix, on.outside_change: follow_arrivals())

var arrivals = read_arrivals()

live collection = @saved.value.with_arrivals(@arrivals)
pub live lizards = @collection.lizards

fn key_of(arrival: Arrival) -> Text { arrival_prefix + arrival.id }

fn read_arrivals() -> List<Arrival> {
  Storage.keys(:local)
    .filter(key => key.starts_with(arrival_prefix))
    .filter_map(key => json.try_decode<Arrival>(try Storage.get(:local, key)))
    .sorted_by(arrival => arrival.place)
}

// An arrival that has gone may have moved in with the others, so both are read together.
fn follow_arrivals() {
  @arrivals = read_arrivals()
  @saved.read_again()
  navigation.follow_other_tab()
}

// Returns the id of the lizard, which is added unless it has been received before.
pub fn receive(puzzle: Puzzle) -> Text {
  follow_arrivals()
  if @collection.find_received(puzzle) is some(id) { return id }
  arrival = @collection.arrival_for(puzzle, (@arrivals.last()?.place else 0) + 1)
  if Storage.set(:local, key_of(arrival), json.encode(arrival)) {
    @arrivals.push(arrival)
    return arrival.id
  }

  // There's no room for it. The slot holds it for this visit, and tells the player so.
  change(it => it.receive(puzzle))
}

pub fn change<R: Owned>(make_change: pure fn(edit Collection) -> R) -> R {
  waiting = read_arrivals()
  has_missed_some = waiting != @arrivals
  answer = move_in_and_change(waiting, make_change)
  clear_keys(waiting)

  // The slot tells the page what it had missed under its own key, but knows nothing of arrivals.
  if has_missed_some { navigation.follow_other_tab() }
  answer
}

// The arrivals move in first, since the change may be to one of them.
fn move_in_and_change<R: Owned>(
  waiting: [Arrival],
  make_change: pure fn(edit Collection) -> R,
) -> R {
  @saved.change(it => {
    it = it.with_arrivals(waiting)
    make_change(edit it)
  })
}

// If the save failed, an arrival's key is its only lasting copy, so that stays. A deleted one's key
// goes even then, or the lizard would come straight back.
fn clear_keys(moved_in: [Arrival]) {
  for arrival in moved_in {
    is_deleted = not @saved.value.lizards.has(arrival.id)
    if is_deleted or not @saved.has_failed { _ = Storage.set(:local, key_of(arrival), none) }
  }

  @arrivals = read_arrivals()
}
