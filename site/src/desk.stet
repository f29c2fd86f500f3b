// The stack of cards that's on show, and the player's edits to it.
import extra/undo
import ./game
import ./inspection
import ./playback
import ./work
import ./rules/card { Card, first_match, portrait }
import ./rules/design { Design }
import ./rules/dish { Square }
import ./rules/stack { Stack }

pub var stack = Stack(game.challenge.allowance, work.cards)
pub var history = undo.History<Stack>.new()
pub live cards = @stack.cards()

tested claim @stack.allowance == game.challenge.allowance

// The cards on show are the ones that the player will find at their next visit.
tested claim @cards == work.cards

// The dish's canvas and the list of cards are keyed by this, so that they start over with the desk.
pub var setups = 0

// The own lizard's design as it was at the last setup, or none for one of the nine.
var design_at_setup: Design? = game.lizard?.design

pub live is_outdated = game.lizard?.design != @design_at_setup

// Starts over from the open lizard's limits and saved cards.
pub fn set_up() {
  @setups += 1
  @design_at_setup = game.lizard?.design
  @stack = Stack(game.challenge.allowance, work.cards)
  reset_undo_and_dish()
}

// Takes in another tab's cards. The lizard is the same, so the canvas needn't start over.
pub fn follow_saved_cards() {
  if work.cards == @cards { return }
  @stack.replace(work.cards)
  reset_undo_and_dish()
}

fn reset_undo_and_dish() {
  @history.clear()
  inspection.deselect()
  playback.show_end_of(0)
}

pub fn replace_cards(others: [Card]) {
  change_stack(stack => stack.replace(others), is_swap: true)
  playback.show_end_of(0)
}

// A new card is for a color that has none yet, since that's usually the one that needs it.
pub fn add_card() {
  color =
    game.challenge.allowance.colors.first_where(color => @cards.all(card => card.color != color))
  card = Card { color: color else :green, picture: [:anything; 8], action: :divide([none; 8]) }
  insert_card(@cards.size, card)
}

// The card goes above the one that the cell obeys now, or the cell would never reach it.
pub fn add_card_for(square: Square) {
  card = portrait(playback.frame.dish, square) else return
  insert_card(first_match(@cards, playback.frame.dish, square) else @cards.size, card)
}

fn insert_card(place: Size, card: Card) {
  change_stack(stack => stack.insert(place, card))
  Window.scroll_into_view("card-{place}")
}

pub fn rewrite_card(id: Int, card: Card) { change_stack(stack => stack.rewrite(id, card)) }

pub fn remove_card(id: Int) { change_stack(stack => stack.remove(id)) }

pub fn remove_idle_cards() {
  spare = copy playback.idle_cards.spare
  change_stack(stack => stack.remove_all(spare))
}

pub fn move_card(id: Int, to: Size) { change_stack(stack => stack.move(id, to)) }

pub fn undo_change() {
  var earlier = copy @stack
  if @history.undo(edit earlier) { use_stack(earlier) }
}

pub fn redo_change() {
  var later = copy @stack
  if @history.redo(edit later) { use_stack(later) }
}

fn change_stack(change: pure fn(edit Stack), is_swap: Bool = false) {
  var changed = copy @stack
  @history.change(edit changed, change)
  if changed != @stack { use_stack(changed, is_swap) }
}

fn use_stack(changed: Stack, is_swap: Bool = false) {
  seen = copy @cards
  playback.show_end_of(playback.frame.stage)
  @stack = changed
  work.save(if is_swap { :swapped(seen, @cards) } else { :edited(seen, @cards) })
}
