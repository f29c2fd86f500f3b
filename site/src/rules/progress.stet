// What's kept in the browser between visits.
import json { Json }
import ./card { Card }
import ./level { Level }

// Both maps are keyed by a level's id.
pub data Progress is Json {
  open_level: Text = "",
  stacks: Map<Text, List<Card>> = Map(),
  fewest_cards: Map<Text, Int> = Map(),
}

pub type Medal = unsolved | solved | starred

pub fn Progress.cards_for(self, level: Level) -> List<Card> {
  @stacks.get(level.id) else level.given
}

pub fn Progress.record_win(edit self, id: Str, cards: Int) {
  claim @fewest_cards.get(id) is some(fewest) and fewest <= cards

  // No win ever spoils an earlier one.
  claim every other, before in old @fewest_cards {
    @fewest_cards.get(other) is some(now) and now <= before
  }

  @fewest_cards[id] = min(cards, @fewest_cards.get(id) else cards)
}

pub fn Progress.medal(self, level: Level) -> Medal {
  fewest = @fewest_cards.get(level.id) else return :unsolved
  if fewest <= level.par() { :starred } else { :solved }
}
