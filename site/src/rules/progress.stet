// The player's work on the nine: their cards, their earlier stacks and their records.
import json { Json }
import ./card { Card }
import ./level { Level }
import ./stack { Stack, is_allowed }
import ./trial { Trial }

// The maps are keyed by a level's id. They're private, so that other files can only change them
// through the methods here.
pub type Progress {
  // Only older saves have this, since it now has a key of its own.
  pub readonly open_level: Text = "",
  stacks: Map<Text, List<Card>> = Map(),
  earlier_stacks: Map<Text, List<List<Card>>> = Map(),
  fewest_cards: Map<Text, Int> = Map(),
}
  claim every method except [record_win] { identical(@fewest_cards, old @fewest_cards) }
  claim every method except [set_cards] { identical(@stacks, old @stacks) }
  // A stack that has been set aside is never lost.
  claim every method {
    every id, before in old @earlier_stacks {
      @earlier_stacks.get(id) is some(now) and every cards in before { now.has(cards) }
    }
  }
  // Nothing ever spoils an earlier win.
  claim every method {
    every id, before in old @fewest_cards { @fewest_cards.get(id) is some(now) and now <= before }
  }

pub Progress is Json

pub fn Progress.new() -> Progress {
  claim result.fewest_cards.is_empty()

  Progress {}
}

pub type Medal = unsolved | solved | starred

// A save may come from another version of the game, so this leaves out what the level doesn't
// allow.
pub fn Progress.cards_for(self, level: Level) -> List<Card> {
  spec kept = @stacks.get(level.id) else level.given
  claim if is_allowed(level.allowance, kept) { result == kept }

  Stack(level.allowance, @stacks.get(level.id) else level.given).cards()
}

// `seen` is the stack that the player was looking at when they made the change.
pub fn Progress.set_cards(edit self, level: Level, seen: [Card], cards: [Card]) {
  // Nobody saves over cards that they haven't seen, or over another level's.
  claim if old @cards_for(level) == seen {
    @stacks.get(level.id) is some(now) and now == cards
  } else {
    identical(self, old self)
  }

  claim every id: Text { id == level.id or @stacks.get(id) == (old @stacks).get(id) }
  claim identical(self, Progress { ..old self, stacks: @stacks })

  if @cards_for(level) == seen { @stacks[level.id] = cards }
}

// The stacks that were set aside on a level, oldest first.
pub fn Progress.earlier_stacks_for(self, level: Level) -> List<List<Card>> {
  @earlier_stacks.get(level.id) else []
}

// Keeps a stack that's being swapped for another. Start over brings back the level's own.
pub fn Progress.set_aside(edit self, level: Level, cards: List<Card>) {
  claim cards == level.given or @earlier_stacks_for(level).has(cards)
  claim identical(self, Progress { ..old self, earlier_stacks: @earlier_stacks })

  if cards == level.given { return }
  edit earlier = @earlier_stacks.get_or_insert(level.id, [])
  if not earlier.has(cards) { earlier.push(cards) }
}

// Any trial but one that solves this level is ignored.
pub fn Progress.record_win(edit self, level: Level, trial: Trial) {
  claim if level.is_solved_by(trial) {
    @fewest_cards.get(level.id) is some(fewest) and fewest <= trial.cards.size
  }

  // No record is unearned, or goes to another level, or is for fewer cards than were used.
  claim every id, fewest in @fewest_cards {
    (old @fewest_cards).get(id) == fewest
      or (id == level.id and level.is_solved_by(trial) and fewest == trial.cards.size)
  }

  claim identical(@stacks, old @stacks) and @open_level == old @open_level

  if not level.is_solved_by(trial) { return }
  used: Int = trial.cards.size
  @fewest_cards[level.id] = min(used, @fewest_cards.get(level.id) else used)
}

pub fn Progress.medal(self, level: Level) -> Medal {
  claim (result == :unsolved) == not @fewest_cards.has(level.id)
  claim (result == :starred)
    == (@fewest_cards.get(level.id) is some(used) and used <= level.solution.size)

  fewest = @fewest_cards.get(level.id) else return :unsolved
  if fewest <= level.par() { :starred } else { :solved }
}
