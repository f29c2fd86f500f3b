import ./dish { Square }
import ./notation { read_card }
import ./silhouette { Silhouette }
import ./trial { Cut }

const grow_tail = "???/?G?/??? divide .../Y../..."
const tail = Cut { name: "tail", squares: [Square { x: 1, y: 1 }] }

fn film_of(cards: [Str], cuts: [Cut]) -> Film {
  Film(Trial(cards.map(read_card), Silhouette("tO"), cuts))
}

test "a win waits for the last frame of the last healing" {
  film = film_of([grow_tail], [tail, tail])
  expect List.filled_by(4, stage => film.end_of(stage)) == [1, 3, 5, 5]
  expect List.filled_by(7, position => film.is_won_at(position))
    == [false, false, false, false, false, true, true]
}

test "a wound that never stirs is a stage of one frame, and the film ends there unwon" {
  film = film_of(["???/YG?/??? become B", grow_tail], [tail, tail])
  expect film.frames.map(frame => frame.outcome)
    == [none, none, some(Outcome.whole), some(Outcome.misshapen)]
  expect film.frames[3].is_fresh_wound() and film.end_of(2) == 3
  expect not film.is_won_at(each(0..5))
}
