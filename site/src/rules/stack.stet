// The cards that a player has written.
import ./card { Card }
import ./level { Allowance }

// The id follows a card as it moves up and down the stack.
pub data Entry { key id: Int, card: Card }

// However it's edited, a stack never has more than its level allows.
pub type Stack {
  pub readonly entries: List<Entry>,
  pub readonly allowance: Allowance,
  next_id: Int,
}
  claim @entries.size <= @allowance.cards
  claim every entry in @entries { @allowance.permits(entry.card) }
  claim every entry in @entries { entry.id < @next_id }

pub fn Stack.new(take allowance: Allowance, cards: [Card]) -> Stack {
  var stack = Stack { entries: [], allowance, next_id: 0 }
  stack.replace(cards)
  stack
}

// Leaves out any card that isn't allowed.
pub fn Stack.replace(edit self, cards: [Card]) {
  // A menu or a drag holds its card by the id, so no id passes to another card.
  claim every entry in @entries {
    every earlier in old @entries { entry.id != earlier.id or (old @entries).has(entry) }
  }

  if cards == @cards() { return }
  @entries.clear()
  for card in cards { @insert(@entries.size, card) }
}

pub fn Stack.cards(self) -> List<Card> { @entries.map(entry => entry.card) }

pub fn Stack.is_full(self) -> Bool { @entries.size >= @allowance.cards }

pub fn Stack.insert(edit self, position: Size, card: Card) {
  if @is_full() or not @allowance.permits(card) { return }
  @entries.insert(position, Entry { id: @next_id, card })
  @next_id += 1
}

pub fn Stack.rewrite(edit self, id: Int, card: Card) {
  position = @position_of(id) else return
  if @allowance.permits(card) { @entries[position].card = card }
}

pub fn Stack.remove(edit self, id: Int) { @entries.retain(entry => entry.id != id) }

pub fn Stack.move(edit self, id: Int, to: Size) {
  claim is_permutation(@entries, old @entries)

  from = @position_of(id) else return
  entry = @entries.remove(from)
  @entries.insert(to, entry)
}

pub fn Stack.position_of(self, id: Int) -> Size? { @entries.find_where(entry => entry.id == id) }
