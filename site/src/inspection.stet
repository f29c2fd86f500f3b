// The square that the player is looking into.
import ./game
import ./playback
import ./rules/dish { Direction, Square }
import ./rules/gap { Gap, explain_gap }
import ./rules/lineage { Event, lineage }

pub var selected: Square? = none

pub live events: List<Event> = if @selected is some(square) {
  lineage(playback.film, playback.position, square)
} else {
  []
}

pub live gap: Gap? = if @selected is some(square) and playback.marks.has((square, :missing)) {
  explain_gap(playback.film, playback.position, square)
} else {
  none
}

pub fn select(square: Square) {
  if not playback.frame.dish.has(square) { return }
  @selected = square
  playback.pause()
}

// The first press of an arrow key goes to the square where the lizard began.
pub fn move_selection(direction: Direction) {
  select(@selected?.toward(direction) else game.challenge.silhouette.first_cell())
}

pub fn deselect() { @selected = none }

pub fn snip(square: Square) {
  if not playback.can_snip(square) { return }
  playback.snip(square)
  deselect()
}

// A win is announced where the inspector is, so the inspector makes way for it.
task make_way {
  run while playback.is_won

  deselect()
}
