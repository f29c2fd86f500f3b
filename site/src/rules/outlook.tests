import ./explanation { outlook_words }
import ./film { Film }
import ./gap { explain_gap }
import ./helpers { dish_of }
import ./levels { chameleon, hatchling }
import ./notation { read_card }
import ./trial { Trial }

test "the outlook names the winner and the loser of a contest" {
  cards = ["???/?Y?/??? divide .../P../...", "???/?G?/??? divide .../..B/..."].map(read_card)
  dish = dish_of("..G.Y..B")
  expect [0, 1, 2, 3, 6, 7].map(x => outlook_words(outlook(cards, dish, Square { x, y: 0 }))) == [
    "No cell is next to it.",
    "The cells next to it obey card 2, and send no daughter here.",
    "It now obeys card 2.",
    "Next: born pink by card 1, beating card 2's blue.",
    "No card matches the cells next to it.",
    "No card matches it, so it rests.",
  ]
}

test "beside a gap, an outlook is needless only if it says that there's no neighbor" {
  for (level, x, y, is_needless) in [
    (hatchling, 1, 2, true),
    (hatchling, 2, 2, false),
    (chameleon, 1, 1, true),
    (chameleon, 3, 3, false),
  ] {
    film = Film(Trial(level.given, level.silhouette, level.cuts()))
    (last, square) = (film.frames.size - 1, Square { x, y })
    prospect = outlook(level.given, film.frames[last].dish, square)
    expect prospect.is_needless_beside(explain_gap(film, last, square)) == is_needless
  }
}
