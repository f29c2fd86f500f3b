// The level that's open, and the cards that the player has written for it.
import storage
import extra/undo
import ./inspection
import ./nine
import ./playback
import ./shelf
import ./work
import ./workshop
import ./rules/card { Card, first_match, portrait }
import ./rules/design { Design }
import ./rules/dish { Square }
import ./rules/level { Level }
import ./rules/levels { levels }
import ./rules/lizard { Lizard }
import ./rules/puzzle { Puzzle }
import ./rules/stack { Stack }

pub live lizards = shelf.collection.lizards

// This has a key of its own, so that opening a link can't save over another tab's cards or medals.
live last_opened = storage.slot("open_level", Text(""))

var open_id: Text = @last_opened.found else nine.progress.open_level

// This is none while one of the nine is open.
pub live lizard: Lizard? = @lizards.get(@open_id)

pub live level: Level =
  @lizard?.level(@open_id) else levels.first_where(level => level.id == @open_id) else levels[0]

pub live design: Design = @lizard?.design else Design.of(@level)

// The design that the stack, the playback and the inspector were set up for.
var loaded_design: Design? = @lizard?.design

// Views that remember something about a lizard are keyed by this, so that they start over with it.
pub var loads = 0

pub var stack = Stack(@level.allowance, work.cards)
pub var history = undo.History<Stack>.new()
pub live cards = @stack.cards()

tested claim @stack.allowance == @level.allowance

// The cards on show are the ones that the player will find at their next visit.
tested claim @cards == work.cards

// A deleted lizard gets its id back if its link is opened again, which mustn't turn this tab to it.
task let_go_of_deleted_lizard {
  run while @open_id != @level.id

  @open_id = @level.id
}

pub action open_level(id: Text) {
  skip if running

  if id != @level.id and await workshop.leave() { show(id) }
}

pub fn add_lizard(lizard: Lizard) { show(shelf.change(it => it.add(copy lizard))) }

// A drawing that's in hand stays as it is, to be finished later.
pub fn receive(puzzle: Puzzle) { show(shelf.receive(puzzle)) }

pub fn delete_lizard(id: Text) {
  shelf.change(it => it.remove(id))
  if id == @open_id { show(levels[0].id) }
}

fn show(id: Text) {
  workshop.close()
  @open_id = id
  @last_opened.set(id)
  load()
}

pub fn change_lizard(change: pure fn(edit Lizard)) {
  id = copy @open_id
  shelf.change(it => it.change(id, change))
}

pub fn follow_other_tab() {
  if @lizard?.design != @loaded_design {
    workshop.forget_changes()
    return load()
  }

  if work.cards == @cards { return }
  @stack.replace(work.cards)
  start_afresh()
}

pub fn load() {
  @loads += 1
  @loaded_design = @lizard?.design
  @stack = Stack(@level.allowance, work.cards)
  start_afresh()
}

fn start_afresh() {
  @history.clear()
  inspection.deselect()
  playback.show_end_of(0)
}

pub fn replace_cards(others: [Card]) {
  change_stack(stack => stack.replace(others), is_swap: true)
  playback.show_end_of(0)
}

// A new card is for a color that has none yet, since that's usually the one that needs it.
pub fn add_card() {
  color = @level.allowance.colors.first_where(color => @cards.all(card => card.color != color))
  card = Card { color: color else :green, picture: [:anything; 8], action: :divide([none; 8]) }
  insert_card(@cards.size, card)
}

// The card goes above the one that the cell obeys now, or the cell would never reach it.
pub fn add_card_for(square: Square) {
  card = portrait(playback.frame.dish, square) else return
  insert_card(first_match(@cards, playback.frame.dish, square) else @cards.size, card)
}

fn insert_card(place: Size, card: Card) {
  change_stack(stack => stack.insert(place, card))
  Window.scroll_into_view("card-{place}")
}

pub fn rewrite_card(id: Int, card: Card) { change_stack(stack => stack.rewrite(id, card)) }

pub fn remove_card(id: Int) { change_stack(stack => stack.remove(id)) }

pub fn remove_idle_cards() {
  spare = copy playback.idle_cards.spare
  change_stack(stack => stack.remove_all(spare))
}

pub fn move_card(id: Int, to: Size) { change_stack(stack => stack.move(id, to)) }

pub fn undo_change() {
  var earlier = copy @stack
  if @history.undo(edit earlier) { use_stack(earlier) }
}

pub fn redo_change() {
  var later = copy @stack
  if @history.redo(edit later) { use_stack(later) }
}

fn change_stack(change: pure fn(edit Stack), is_swap: Bool = false) {
  var changed = copy @stack
  @history.change(edit changed, change)
  if changed != @stack { use_stack(changed, is_swap) }
}

fn use_stack(changed: Stack, is_swap: Bool = false) {
  seen = copy @cards
  playback.show_end_of(playback.frame.stage)
  @stack = changed
  work.save(if is_swap { :swapped(seen, @cards) } else { :edited(seen, @cards) })
}
