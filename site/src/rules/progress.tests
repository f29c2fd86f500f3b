import ./levels { chameleon, hatchling, levels, thorny_devil }
import ./notation { read_card }
import ./silhouette { Silhouette }

fn trial_of(level: Level, cards: [Card]) -> Trial { Trial(cards, level.silhouette, level.cuts()) }

fn medal_for(level: Level, trial: Trial) -> Medal {
  var progress = Progress()
  progress.record_win(level, trial)
  progress.medal(level)
}

// A second copy of a card is never obeyed, so this still solves the level.
fn padded_solution(level: Level, size: Int) -> List<Card> {
  level.solution + List.filled(size - level.solution.size, level.solution[0])
}

test "a solution earns a star on its own level, and nothing on any other" {
  solved = levels[each(0..levels.size)]
  trial = trial_of(solved, solved.solution)
  for level in levels {
    expect medal_for(level, trial)
      == if level.id == solved.id { Medal.starred } else { Medal.unsolved }
  }
}

test "spare cards cost the star, and one more than is allowed costs the medal" {
  level = levels[each(0..levels.size)]
  sizes = [level.par() + 1, level.allowance.cards, level.allowance.cards + 1]
  expect sizes.map(size => medal_for(level, trial_of(level, padded_solution(level, size))))
    == [Medal.solved, Medal.solved, Medal.unsolved]
}

test "a trial that passed with fewer cuts, another shape or a forbidden card earns nothing" {
  level = hatchling
  trial = each(
    Trial(level.solution, level.silhouette, level.cuts()[..1]),
    Trial([], Silhouette("O"), level.cuts()),
    trial_of(level, level.solution + [read_card("???/?G?/??? die mirrored")]),
  )
  expect trial.is_passed() and medal_for(level, trial) == :unsolved
}

test "medals are read from a save of either version, and written back the same" {
  saved = `{"open_level":"egg","stacks":{},"earlier_stacks":{},`
    + `"fewest_cards":{"hatchling":3,"slow_worm":5}}`
  progress = json.decode<Progress>(each(saved, saved.replace(`"earlier_stacks":{},`, "")))
  expect levels[..3].map(level => progress.medal(level))
    == [Medal.starred, Medal.solved, Medal.unsolved]
  expect json.encode(progress) == saved
}

test "a stack that's shorter than our solution earns a star too" {
  chameleon_cards = [
    "???/?B_/?_? divide .../Y../...",
    "_??/?B?/??? divide .../.../B.Y",
    "???/?G?/??? divide B.B/P.P/P.P",
    "???/?Y?/?_? divide P../..B/...",
    "???/?P?/??? divide .Y./.../...",
  ]
  devil_cards = [
    "?_?/YGB/??? divide Y.Y/G.G/G.G mirrored",
    "???/*G?/*?? divide Y../B.G/Y.. mirrored",
    "??*/?Y?/??* divide .../G../...",
    "_??/?Y_/??_ divide ..B/.../B.. mirrored",
    "???/?G?/??? divide .../Y.B/... mirrored",
  ]
  for (level, cards) in [(chameleon, chameleon_cards), (thorny_devil, devil_cards)] {
    expect cards.size < level.par()
    expect medal_for(level, trial_of(level, cards.map(read_card))) == :starred
  }
}
