import random
import ./card { Wanted }
import ./helpers { dish_of, random_cards }
import ./notation { read_card }

fn after(cards: [Str], drawing: Str) -> Dish {
  next_generation(cards.map(read_card), dish_of(drawing))
}

test "a cell divides, changes color or dies, and with no card it rests" {
  expect after(["???/?G?/??? divide .B./Y../..P"], ".../.G./...") == dish_of(".B./YG./..P")
  expect after(["???/?G?/??? become P", "???/?Y?/??? die"], "GYB") == dish_of("P.B")
}

test "all cells read the same old generation" {
  expect after(["???/?GY/??? become Y", "???/GY?/??? become G"], "GY") == dish_of("YG")
  expect after(["???/?G?/??? divide .../..G/..."], "G...") == dish_of("GG..")
  expect after(["???/?Y?/??? die", "???/?G?/??? divide .../..B/..."], "GY") == dish_of("G.")
}

test "a matching card hides the ones below it, even if its daughters have no room" {
  expect after(["???/?G?/??? divide .../..B/...", "???/?G?/??? die"], "GY") == dish_of("GY")
}

test "the higher card wins a contested square" {
  (from_left, from_right) = ("???/?G?/??? divide .../..P/...", "???/?Y?/??? divide .../B../...")
  expect after([from_left, from_right], "G.Y") == dish_of("GPY")
  expect after([from_right, from_left], "G.Y") == dish_of("GBY")
}

test "within one card the earlier color wins, whichever side it comes from" {
  expect after(["???/?G?/??? divide .../Y.P/..."], "G.G") == dish_of("GYG")
  expect after(["???/?G?/??? divide .../P.Y/..."], "G.G") == dish_of("GYG")
}

test "a mirrored card divides each way up that it matches" {
  expect after(["???/?Y?/?G? divide B../.../... mirrored"], "../.Y/.G/.Y/..")
    == dish_of("B./.Y/.G/.Y/B.")
  expect after(["???/?G?/??? divide .Y./.../... mirrored"], "./G/.") == dish_of("Y/G/Y")
}

// This model shares no code with the rules. It works from the parents instead of the squares, and
// lets the best births go first.
fn modeled(cards: [Card], dish: Dish) -> Dish {
  var next = copy dish
  for position, card in cards {
    for color in Color.all {
      for y, row in dish.rows {
        for x in 0..row.size {
          if cards[..position].any(above => not ways_up(above, dish, x, y).is_empty()) { continue }
          for way in ways_up(card, dish, x, y) {
            match card.action {
              :die => next.rows[y][x] = none
              :become(other) => next.rows[y][x] = other
              :divide(daughters) => for i, (dx, dy) in offsets {
                to = Square { x: x + dx, y: y + dy * way }
                is_free = dish.has(to) and dish.at(to) is none and next.at(to) is none
                if is_free and daughters[i] == color { next.rows[to.y][to.x] = color }
              }
            }
          }
        }
      }
    }
  }

  next
}

const offsets = [(-1, -1), (0, -1), (1, -1), (-1, 0), (1, 0), (-1, 1), (0, 1), (1, 1)]

fn ways_up(card: Card, dish: Dish, x: Int, y: Int) -> List<Int> {
  if dish.rows[y][x] != card.color { return [] }
  var ways: List<Int> = if card.is_mirrored { [1, -1] } else { [1] }
  for i, (dx, dy) in offsets {
    ways.retain(way => match dish.at(Square { x: x + dx, y: y + dy * way }) {
      none => card.picture[i] is :anything | :empty
      some(color) =>
        card.picture[i] is :anything | :alive or card.picture[i] == Wanted.colored(color)
    })
  }

  ways
}

test "a generation agrees with a model that works the other way round" (seed: u32) {
  var rng = random.new(seed)
  cards = random_cards(edit rng)
  var dish = dish_of("...../...../...../.....")
  for _ in 0..10 {
    dish.rows[rng.below(4)][rng.below(5)] = Color.all[rng.below(4)]
  }

  expect next_generation(cards, dish) == modeled(cards, dish)
}
