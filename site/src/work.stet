// The player's work on the open lizard. It's saved in one way for the nine and in another for an
// own lizard, and this file gives the rest of the page one shape for both.
import ./game
import ./nine
import ./rules/card { Card }
import ./rules/level { Level }
import ./rules/lizard { Lizard }
import ./rules/progress { Progress }
import ./rules/stack { Stack }
import ./rules/trial { Trial }

data Work { cards: List<Card>, earlier_stacks: List<List<Card>> }

// `seen` is the stack that the player was looking at, and a swap keeps it under Earlier stacks.
pub type Change =
  | edited(seen: List<Card>, cards: List<Card>)
  | swapped(seen: List<Card>, cards: List<Card>)
  | won(Trial)

live saved = match game.origin {
  :built_in(level) => on_level(nine.progress, level)
  :own(lizard) => on_lizard(lizard)
}

pub live cards = @saved.cards
pub live earlier_stacks = @saved.earlier_stacks

// If another tab got there first, the save keeps that tab's cards, and this one follows it.
pub fn save(change: Change) {
  match copy game.origin {
    :built_in(level) => nine.change(progress => apply_to_level(edit progress, level, change))
    :own(_) => game.change_lizard(lizard => apply_to_lizard(edit lizard, change))
  }
}

fn on_level(progress: Progress, level: Level) -> Work {
  Work { cards: progress.cards_for(level), earlier_stacks: progress.earlier_stacks_for(level) }
}

// While a lizard is being drawn, it may still hold cards that its new limits forbid.
fn on_lizard(lizard: Lizard) -> Work {
  Work {
    cards: Stack(lizard.design.allowance, lizard.cards).cards(),
    earlier_stacks: lizard.earlier_stacks,
  }
}

fn apply_to_level(edit progress: Progress, level: Level, change: Change) {
  match change {
    :edited(seen, changed) => progress.set_cards(level, seen, changed)
    :swapped(seen, changed) => {
      progress.set_aside(level, seen)
      progress.set_cards(level, seen, changed)
    }
    :won(trial) => progress.record_win(level, trial)
  }
}

fn apply_to_lizard(edit lizard: Lizard, change: Change) {
  match change {
    :edited(seen, changed) => lizard.set_cards(seen, changed)
    :swapped(seen, changed) => {
      lizard.set_aside(seen)
      lizard.set_cards(seen, changed)
    }
    :won(trial) => lizard.record_win(trial.cards)
  }
}
