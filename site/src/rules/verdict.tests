import ./film { Film }
import ./notation { read_card }
import ./trial { Trial }

fn last_words(cards: [Str]) -> Text {
  silhouette = Silhouette("utO")
  frames = Film(Trial(cards.map(read_card), silhouette, [])).frames
  verdict(frames[frames.size - 1], silhouette, [])
}

test "a verdict counts missing and extra cells apart" {
  expect last_words(["???/?G?/??? divide .../..Y/..."])
    == "It stopped growing with 2 cells missing and 1 cell outside the shape."
  expect last_words(["???/?G?/??? die"]) == "It stopped growing with 3 cells missing."
  expect last_words(["???/?G?/??? become Y", "???/?Y?/??? become G"]).starts_with("It never holds")
}
