import random
import ./dish { Square }
import ./helpers { drawing_of, newt, newt_cards }
import ./levels { levels }

fn problems_of(drawing: Drawing) -> List<Problem> { Design { ..newt, drawing }.problems() }

test "a draft lists everything that's wrong with it" {
  draft = Design { ..newt, drawing: drawing_of("t#.h", 0, 0), injuries: [:upper_front_leg] }
  expect draft.problems() == [:in_pieces(2), :first_cell_on(:tail), :empty_cut(0, :upper_front_leg)]
  expect Design.blank().problems() == [:no_trunk, :empty_cut(0, :tail)]
}

test "diagonals join, a tip is enough of a tail, and the first cell may lie far outside the body" {
  expect problems_of(drawing_of("u.h/.#.", 13, 6)).is_empty()
  expect problems_of(drawing_of("t.#", 1, 0)) == [:in_pieces(2)]
}

test "each limit is taken at its ends, and refused just beyond them" {
  for (size, is_taken) in [(0, false), (1, true), (30, true), (31, false)] {
    expect Design { ..newt, name: "🦎".repeat(size) }.is_playable() == is_taken
  }

  for (cards, is_taken) in [(0, false), (1, true), (14, true), (15, false)] {
    expect Design { ..newt, allowance: Allowance { ..newt.allowance, cards } }.is_playable()
      == is_taken
  }

  for (count, is_taken) in [(0, false), (1, true), (5, true), (6, false)] {
    expect Design { ..newt, injuries: List.filled(count, Injury.tail) }.is_playable() == is_taken
  }

  expect problems_of(drawing_of("t#############/#/#/#/#/#/#", 1, 0)).is_empty()
  for drawing in [
    drawing_of("t##############", 1, 0),
    drawing_of("t/#/#/#/#/#/#/#", 0, 1),
    drawing_of("t#", 14, 0),
    drawing_of("t#", 0, -1),
  ] {
    expect problems_of(drawing) == [:too_large]
  }
}

test "the colors include green, once each and in order" {
  colors: List<Color> = each([], [:yellow], [:green, :green], [:blue, :green])
  expect Design { ..newt, allowance: Allowance { cards: 4, colors } }.problems() == [:bad_colors]
}

test "each of the nine is a playable design that its solution wins" {
  level = levels[each(0..levels.size)]
  expect Design.of(level).is_won_by(level.solution)
  expect not Design.of(level).is_won_by(level.given)
}

test "a stack doesn't win a draft, or beyond the limits, even though it heals" {
  expect newt.is_won_by(newt_cards)
  expect not each(
    Design { ..newt, injuries: [:tail, :lower_hind_leg] },
    Design { ..newt, allowance: Allowance { ..newt.allowance, cards: 2 } },
    Design { ..newt, allowance: Allowance { cards: 4, colors: [:green, :yellow, :blue] } },
  ).is_won_by(newt_cards)
}

// Every square takes the lowest number among its neighbors, until each piece has just one.
fn slow_piece_count(body: [Square]) -> Int {
  var numbers = List.filled_by(body.size, i => i)
  for _ in 0..body.size {
    for i, one in body {
      for j, other in body {
        is_near = (one.x - other.x).abs() <= 1 and (one.y - other.y).abs() <= 1
        if is_near { numbers[i] = min(numbers[i], numbers[j]) }
      }
    }
  }

  Set.of(numbers).size
}

test "pieces are counted as a slow model counts them" {
  var rng = random.new(each(0..40)), drawing = Drawing.blank()
  for _ in 0..rng.below(80) {
    drawing.paint(:part(Part.all[rng.below(8)]), Square { x: rng.below(14), y: rng.below(7) })
  }

  expect count_pieces(drawing) == slow_piece_count(drawing.body())
}
