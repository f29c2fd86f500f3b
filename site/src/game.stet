// The state of the game, and everything that a player can do to it.
import extra/undo
import ./rules/marks { marks_on }
import ./rules/card { Card, first_match, portrait }
import ./rules/dish { Direction, Square }
import ./rules/lineage { Event, lineage }
import ./rules/levels { levels }
import ./rules/stack { Stack }
import ./rules/trial { Frame, Trial }

pub var level_index = 0
pub live level = levels[@level_index]

pub var stack = Stack(levels[0].allowance, levels[0].given)
pub var history = undo.History<Stack>.new()
pub live cards = @stack.cards()

pub live cuts = @level.cuts()
live trial = Trial(@cards, @level.silhouette, @cuts)
pub live frames = @trial.frames()

// The test starts from the first cell when it's idle, and from where it is when it's paused.
pub type Mode = idle | playing | paused

// After an edit the playhead goes to the end of a stage, so the dish shows at once what the new
// cards lead to.
type Playhead = at(Int) | end_of(stage: Int)

var playhead = Playhead.end_of(0)
pub var mode = Mode.idle
pub live last_position: Int = @frames.size - 1

pub live position: Int = match @playhead {
  :at(index) => min(index, @last_position)
  :end_of(stage) => @frames.count(frame => frame.stage <= stage) - 1
}

pub live frame = @frames[@position]
pub live has_failed = @frame.outcome is some(outcome) and outcome != :whole
pub live marks = marks_on(@cards, @level.silhouette, @frame)

pub var selected: Square? = none

pub live events: List<Event> = if @selected is some(square) {
  lineage(@cards, @frames[..@position + 1], square)
} else {
  []
}

pub fn select(square: Square) {
  if not @frame.dish.has(square) { return }
  @selected = square
  if @mode == :playing { @mode = :paused }
}

// The first press of an arrow key goes to the square where the lizard began.
pub fn move_selection(direction: Direction) {
  start = @level.silhouette.start
  select(
    @selected?.toward(direction)
      else start.squares().first_where(square => start.at(square) is not none)
      else return
  )
}

pub fn deselect() { @selected = none }

task play {
  run while @mode == :playing

  while @position < @last_position {
    await sleep(time_on(@frame))
    @playhead = :at(@position + 1)
  }

  @mode = :idle
}

// A whole body is held for long enough to see it keep still, and a long stage hurries along.
fn time_on(frame: Frame) -> Duration {
  if frame.outcome == :whole { return 1400ms }
  if frame.generation == 0 { return 900ms }
  if frame.generation < 12 { 450ms } else { 120ms }
}

pub fn play_or_pause() {
  if @mode == :idle { @playhead = :at(0) }
  @mode = if @mode == :playing { :paused } else { :playing }
}

pub fn seek(index: Int) {
  @playhead = :at(index.clamp(0, @last_position))
  @mode = if @position == @last_position { :idle } else { :paused }
}

fn show_end_of(stage: Int) {
  @playhead = :end_of(stage)
  @mode = :idle
}

pub fn open_level(index: Int) {
  if index == @level_index { return }
  @level_index = index
  @stack = Stack(@level.allowance, @level.given)
  @history.clear()
  deselect()
  show_end_of(0)
}

// A new card is for a color that has none yet, since that's usually the one that needs it.
pub fn add_card() {
  color = @level.allowance.colors.first_where(color => @cards.all(card => card.color != color))
  card = Card { color: color else :green, picture: [:anything; 8], action: :divide([none; 8]) }
  insert_card(@cards.size, card)
}

// The card goes above the one that the cell obeys now, or the cell would never reach it.
pub fn add_card_for(square: Square) {
  card = portrait(@frame.dish, square) else return
  insert_card(first_match(@cards, @frame.dish, square) else @cards.size, card)
}

fn insert_card(place: Size, card: Card) {
  change_stack(stack => stack.insert(place, card))
  Window.scroll_into_view("card-{place}")
}

pub fn rewrite_card(id: Int, card: Card) { change_stack(stack => stack.rewrite(id, card)) }

pub fn remove_card(id: Int) { change_stack(stack => stack.remove(id)) }

pub fn move_card(id: Int, to: Size) { change_stack(stack => stack.move(id, to)) }

pub fn undo_change() {
  var earlier = copy @stack
  if @history.undo(edit earlier) { use_stack(earlier) }
}

pub fn redo_change() {
  var later = copy @stack
  if @history.redo(edit later) { use_stack(later) }
}

fn change_stack(change: pure fn(edit Stack)) {
  var changed = copy @stack
  @history.change(edit changed, change)
  if changed != @stack { use_stack(changed) }
}

fn use_stack(changed: Stack) {
  show_end_of(@frame.stage)
  @stack = changed
}
