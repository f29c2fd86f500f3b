import ./card { Card }
import ./dish { Color, Direction }
import ./film { Film }
import ./level { Injury, cuts_for }
import ./stage { Outcome }
import ./trial { Trial }

fn outcomes(level: Level, cards: [Card]) -> List<Outcome> {
  Trial(cards, level.silhouette, level.cuts()).stages.map(stage => stage.outcome)
}

test "every level can be solved with what it allows" {
  level = levels[each(0..levels.size)]
  expect outcomes(level, level.solution) == List.filled(level.injuries.size + 1, Outcome.whole)
  expect level.par() < level.allowance.cards
  expect level.solution.all(card => level.allowance.permits(card))
}

test "no solution leans on the rim of the dish" {
  level = levels[each(0..levels.size)]
  for frame in Film(Trial(level.solution, level.silhouette, level.cuts())).frames {
    for square in frame.dish.squares() {
      is_inside = Direction.all.all(direction => frame.dish.has(square.toward(direction)))
      expect is_inside or frame.dish.at(square) is none
    }
  }
}

test "every level starts unsolved from one cell, and each cut takes something" {
  level = levels[each(0..levels.size)]
  start = level.silhouette.start
  expect start.squares().count(square => start.at(square) is not none) == 1
  expect not Trial(level.given, level.silhouette, level.cuts()).is_passed()
  expect level.given.all(card => level.allowance.permits(card))
  expect level.cuts().all(cut => not cut.squares.is_empty())
}

test "the chameleon has the two faults that its hint describes" {
  expect outcomes(chameleon, chameleon.given) == [:whole, :whole, :misshapen]
  expect outcomes(chameleon, chameleon.given[1..]) == [:whole, :whole, :whole, :misshapen]
}

test "the dragon is as large as its story says, and its last cut takes every limb" {
  expect komodo.silhouette.parts.size == 38
  expect komodo.cuts().map(cut => cut.squares.size) == [5, 3, 17]
}

test "no two levels are saved under the same id" {
  expect Set.of(levels.map(level => level.id)).size == levels.size
}

test "the skink loses its tail, then an upper hind leg, then a lower front leg" {
  expect skink.cuts().map(cut => cut.squares.map(square => "{square.x},{square.y}").join(" "))
    == ["1,3 2,3", "2,1 3,2", "5,4 6,5"]
}

test "each level lists its colors in order of priority, since the page shows that list" {
  colors = levels[each(0..levels.size)].allowance.colors
  expect colors == [Color.green, :yellow, :blue, :pink].filter(color => colors.has(color))
}

test "any one leg can be cut, and a level can say which" {
  legs: List<Injury> = [:upper_hind_leg, :upper_front_leg, :lower_hind_leg, :lower_front_leg]
  cuts = cuts_for(hatchling.silhouette, legs)
  expect cuts.flat_map(cut => cut.squares.map(square => "{cut.name} {square.x},{square.y}"))
    == ["upper hind leg 3,1", "upper front leg 5,1", "lower hind leg 3,3", "lower front leg 5,3"]
  expect skink.cuts().map(cut => cut.name) == ["tail", "hind leg", "front leg"]
}
