import random
import ./explanation { cause_words }
import ./film { Film }
import ./helpers { dish_of, random_cards }
import ./notation { read_card }
import ./silhouette { Silhouette }
import ./trial { Cut, Trial }

fn story(written: [Str], cuts: [Cut], x: Int) -> List<Text> {
  film = Film(Trial(written.map(read_card), Silhouette("utO"), cuts))
  lineage(film, film.frames.size - 1, Square { x, y: 1 })
    .map(event => "{event.position}: {cause_words(event.cause)}")
}

const ripening = [
  "???/?G?/??? divide .../Y../...",
  "???/?Y?/??? become B",
  "???/_B?/??? divide .../P../...",
  "???/?B?/??? become P",
]

test "a cell's story has what its parent did before the birth, but not after" {
  expect story(ripening, [], 1) == [
    "3: Born pink by card 3",
    "2: Turned blue by card 2",
    "1: Born yellow by card 1",
    "0: The first cell",
  ]
}

test "an empty square says whether it was cut, killed or never reached" {
  tip = Cut { name: "tip", squares: [Square { x: 1, y: 1 }] }
  expect story(ripening, [tip], 1)[..2] == ["5: Snipped off", "3: Born pink by card 3"]
  expect story(["???/?G?/??? die"], [], 3) == ["1: Killed by card 1", "0: The first cell"]
  expect story(ripening, [], 0).is_empty()
}

test "every living cell leads back to the first one" (seed: u32) {
  var rng = random.new(seed)
  cards = random_cards(edit rng)
  film = Film(Trial(cards, Silhouette("tO"), []))
  latest = film.frames.size - 1
  dish = film.frames[latest].dish
  for square in dish.squares() {
    expect dish.at(square) is none
      or lineage(film, latest, square).last()?.cause == Cause.first_cell
  }
}

test "a birth names each other card that sent its color once, in stack order" {
  cards = [
    "???/?G?/??? divide .../B.B/...",
    "???/?Y?/??? divide B.B/.../... mirrored",
    "???/?B?/??? divide .../.../.P.",
    "???/?P?/??? divide .../.../Y.B",
    "???/?P?/??? divide BBB/B.B/BBB",
  ].map(read_card)
  cause = coming_change(cards, dish_of("PBP/G.G/Y.Y"), Square { x: 1, y: 1 }) else panic("no birth")
  expect cause_words(cause)
    == "Born blue by card 1, beating card 4's yellow and card 3's pink; "
      + "card 2 and card 4 sent blue too"
  expect cause.cards() == [0, 1, 3]
}
