// The cards that a player has written.
import ./card { Card }
import ./level { Allowance }

// The id follows a card as it moves up and down the stack.
pub data Entry { key id: Int, card: Card }

// However it's edited, a stack never has more than its level allows.
pub type Stack {
  pub readonly entries: List<Entry>,
  pub readonly allowance: Allowance,
  next_id: Int,
}
  claim @entries.size <= @allowance.cards
  claim every entry in @entries { @allowance.permits(entry.card) }
  // Each id names one card, so no edit can reach two.
  claim every entry in @entries { entry.id < @next_id }
  claim every later in 0..@entries.size {
    every earlier in 0..later { @entries[earlier].id != @entries[later].id }
  }

pub spec fn is_allowed(allowance: Allowance, cards: [Card]) -> Bool {
  cards.size <= allowance.cards and every card in cards { allowance.permits(card) }
}

pub fn Stack.new(take allowance: Allowance, cards: [Card]) -> Stack {
  claim result.allowance == old allowance
  claim if is_allowed(result.allowance, cards) { result.cards() == cards }

  var stack = Stack { entries: [], allowance, next_id: 0 }
  stack.replace(cards)
  stack
}

// Leaves out any card that isn't allowed.
pub fn Stack.replace(edit self, cards: [Card]) {
  claim @allowance == old @allowance
  claim if is_allowed(@allowance, cards) { @cards() == cards }

  // A menu or a drag holds its card by the id, so no id passes to another card.
  claim every entry in @entries {
    every earlier in old @entries { entry.id != earlier.id or (old @entries).has(entry) }
  }

  if cards == @cards() { return }
  @entries.clear()
  for card in cards { @insert(@entries.size, card) }
}

pub fn Stack.cards(self) -> List<Card> { @entries.map(entry => entry.card) }

pub fn Stack.is_full(self) -> Bool { @entries.size >= @allowance.cards }

pub fn Stack.insert(edit self, position: Size, card: Card) {
  spec before = old @cards()
  claim if before.size < @allowance.cards and @allowance.permits(card) {
    @cards() == before[..position] + [card] + before[position..]
  } else {
    @cards() == before
  }

  if @is_full() or not @allowance.permits(card) { return }
  @entries.insert(position, Entry { id: @next_id, card })
  @next_id += 1
}

pub fn Stack.rewrite(edit self, id: Int, card: Card) {
  claim @entries == (old @entries).map(entry => {
    if entry.id == id and @allowance.permits(card) { Entry { id, card } } else { entry }
  })

  position = @position_of(id) else return
  if @allowance.permits(card) { @entries[position].card = card }
}

pub fn Stack.remove(edit self, id: Int) {
  claim @entries == (old @entries).filter(entry => entry.id != id)

  @entries.retain(entry => entry.id != id)
}

pub fn Stack.remove_all(edit self, ids: [Int]) {
  claim @entries == (old @entries).filter(entry => not ids.has(entry.id))
  claim @cards() == old @cards_without(ids)

  @entries.retain(entry => not ids.has(entry.id))
}

pub fn Stack.cards_without(self, ids: [Int]) -> List<Card> {
  @entries.filter(entry => not ids.has(entry.id)).map(entry => entry.card)
}

pub fn Stack.move(edit self, id: Int, to: Size) {
  claim is_permutation(@entries, old @entries)
  claim if old @position_of(id) is some(from) {
    @entries[to].id == id
      and @entries[..to] + @entries[to + 1..] == (old @entries)[..from] + (old @entries)[from + 1..]
  }

  from = @position_of(id) else return
  entry = @entries.remove(from)
  @entries.insert(to, entry)
}

pub fn Stack.position_of(self, id: Int) -> Size? { @entries.find_where(entry => entry.id == id) }
