// The state of the game, and everything that a player can do to it.
import extra/undo
import ./rules/card { Card }
import ./rules/levels { levels }
import ./rules/stack { Stack }
import ./rules/trial { Trial }

pub var level_index = 0
pub live level = levels[@level_index]

pub var stack = Stack(levels[0].allowance, levels[0].given)
pub var history = undo.History<Stack>.new()
pub live cards = @stack.cards()

live trial = Trial(@cards, @level.silhouette, @level.cuts())
pub live dish = @trial.stages[0].last()

pub fn open_level(index: Int) {
  if index == @level_index { return }
  @level_index = index
  @stack = Stack(@level.allowance, @level.given)
  @history.clear()
}

// A new card is for a color that has none yet, since that's usually the one that needs it.
pub fn add_card() {
  color = @level.allowance.colors.first_where(color => @cards.all(card => card.color != color))
  card = Card { color: color else :green, picture: [:anything; 8], action: :divide([none; 8]) }
  change_stack(stack => stack.insert(stack.entries.size, card))
}

pub fn rewrite_card(id: Int, card: Card) { change_stack(stack => stack.rewrite(id, card)) }

pub fn remove_card(id: Int) { change_stack(stack => stack.remove(id)) }

pub fn move_card(id: Int, to: Size) { change_stack(stack => stack.move(id, to)) }

pub fn undo_change() { @history.undo(edit @stack) }

pub fn redo_change() { @history.redo(edit @stack) }

fn change_stack(change: pure fn(edit Stack)) { @history.change(edit @stack, change) }
