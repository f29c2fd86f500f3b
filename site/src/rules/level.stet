// What a puzzle is made of.
import ./card { Card }
import ./dish { Color, Square }
import ./silhouette { Part, Silhouette }
import ./stage { is_whole }
import ./trial { Cut, Trial }

// What a player may use on a level.
pub data Allowance { cards: Size, colors: List<Color>, has_mirror: Bool = true }

spec fn is_on_card(color: Color, card: Card) -> Bool {
  card.color == color
    or card.picture.has(:colored(color))
    or card.action == :become(color)
    or (card.action is :divide(daughters) and daughters.has(some(color)))
}

pub fn Allowance.permits(self, card: Card) -> Bool {
  spec has_colors = every color: Color {
    if is_on_card(color, card) { @colors.has(color) }
  }

  claim result == (has_colors and if card.is_mirrored { @has_mirror })

  is_action_permitted = match card.action {
    :divide(daughters) => daughters.all(daughter => @colors.has(daughter else return true))
    :become(color) => @colors.has(color)
    :die => true
  }

  is_action_permitted
    and @colors.has(card.color)
    and card.picture.all(wanted => if wanted is :colored(color) {
      @colors.has(color)
    } else {
      true
    })
    and (@has_mirror or not card.is_mirrored)
}

pub fn Allowance.permits_all(self, stack: [Card]) -> Bool {
  stack.size <= @cards and stack.all(card => @permits(card))
}

// Saves and links hold these names. An upper leg is a left one in Part, which says why.
pub table Injury  | label: Str        | short_label: Str {
  tail_tip        | "tail tip"        | "tail tip"
  tail            | "tail"            | "tail"
  upper_hind_leg  | "upper hind leg"  | "hind leg"
  upper_front_leg | "upper front leg" | "front leg"
  lower_hind_leg  | "lower hind leg"  | "hind leg"
  lower_front_leg | "lower front leg" | "front leg"
  every_limb      | "tail and legs"   | "tail and legs"
}

pub table takes(injury: Injury, part: Part) -> Bool {
  :tail_tip        | :tail_tip          => true
  :tail            | :tail or :tail_tip => true
  :upper_hind_leg  | :left_hind_leg     => true
  :upper_front_leg | :left_front_leg    => true
  :lower_hind_leg  | :right_hind_leg    => true
  :lower_front_leg | :right_front_leg   => true
  :every_limb      | :head or :trunk    => false
  :every_limb      | _                  => true
  _                | _                  => false
}

// One of the nine. A player's work is saved under `id`, so that mustn't change. A star takes a
// stack as short as `solution`, so shortening that takes away stars that have been earned.
pub data Level {
  key id: Text,
  name: Text,
  story: Text,
  hint: Text,
  silhouette: Silhouette,
  allowance: Allowance,
  injuries: List<Injury>,
  given: List<Card> = [],
  solution: List<Card>,
}

pub fn Level.par(self) -> Int { @solution.size }

// The nine only lose one hind leg and one front leg, so they go by the short labels.
pub fn Level.cuts(self) -> List<Cut> {
  claim are_cuts_for(@silhouette, @injuries, result)

  cuts_for(@silhouette, @injuries, has_short_labels: true)
}

// Each cut takes all of the parts that are listed for its injury, and nothing else.
spec fn are_cuts_for(silhouette: Silhouette, injuries: [Injury], cuts: [Cut]) -> Bool {
  cuts.size == injuries.size and every i in 0..cuts.size {
    every square: Square {
      cuts[i].squares.has(square)
        == (silhouette.parts.get(square) is some(part) and takes(injuries[i], part))
    }
  }
}

pub fn cuts_for(
  silhouette: Silhouette,
  injuries: [Injury],
  has_short_labels: Bool = false,
) -> List<Cut> {
  claim are_cuts_for(silhouette, injuries, result)

  // The game only ever cuts off a tail or legs.
  claim every cut in result {
    every square in cut.squares {
      silhouette.parts.get(square) is some(part) and part is not :head | :trunk
    }
  }

  injuries.map(injury => Cut {
    name: if has_short_labels { injury.short_label } else { injury.label },
    squares: silhouette.parts.filter((_, part) => takes(injury, part)).keys(),
  })
}

// The trial was of this lizard and all of its cuts, with cards that it allows, and it passed.
pub fn Level.is_solved_by(self, trial: Trial) -> Bool {
  spec is_fair = trial.silhouette == @silhouette
    and trial.cuts == @cuts()
    and trial.cards.size <= @allowance.cards
    and every card in trial.cards { @allowance.permits(card) }
  spec is_healed = trial.stages.size == @injuries.size + 1
    and every stage in trial.stages { is_whole(trial.cards, @silhouette, stage.last()) }
  claim result == (is_fair and is_healed)

  trial.is_passed()
    and trial.silhouette == @silhouette
    and trial.cuts == @cuts()
    and trial.cards.size <= @allowance.cards
    and trial.cards.all(card => @allowance.permits(card))
}
