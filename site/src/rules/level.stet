// What a puzzle is made of.
import ./card { Card }
import ./dish { Color }
import ./silhouette { Part, Silhouette }
import ./trial { Cut }

// What a player may use on a level.
pub data Allowance { cards: Size, colors: List<Color>, has_mirror: Bool = true }

pub fn Allowance.permits(self, card: Card) -> Bool {
  is_action_permitted = match card.action {
    :divide(daughters) => daughters.all(daughter => @colors.has(daughter else return true))
    :become(color) => @colors.has(color)
    :die => true
  }

  is_action_permitted
    and @colors.has(card.color)
    and card.picture.all(wanted => if wanted is :colored(color) {
      @colors.has(color)
    } else {
      true
    })
    and (@has_mirror or not card.is_mirrored)
}

pub table Injury | label: Str {
  tail_tip       | "tail tip"
  tail           | "tail"
  hind_leg       | "hind leg"
  front_leg      | "front leg"
  every_limb     | "tail and legs"
}

table takes(injury: Injury, part: Part) -> Bool {
  :tail_tip   | :tail_tip          => true
  :tail       | :tail or :tail_tip => true
  :hind_leg   | :left_hind_leg     => true
  :front_leg  | :right_front_leg   => true
  :every_limb | :head or :trunk    => false
  :every_limb | _                  => true
  _           | _                  => false
}

// A player's work is saved under `id`, so that mustn't change. `solution` is the shortest stack
// that we know of.
pub data Level {
  key id: Text,
  name: Text,
  story: Text,
  hint: Text,
  silhouette: Silhouette,
  allowance: Allowance,
  injuries: List<Injury>,
  given: List<Card> = [],
  solution: List<Card>,
}

pub fn Level.par(self) -> Int { @solution.size }

pub fn Level.cuts(self) -> List<Cut> {
  @injuries.map(injury => Cut {
    name: injury.label,
    squares: @silhouette.parts.filter((_, part) => takes(injury, part)).keys(),
  })
}
