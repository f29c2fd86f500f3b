import ./film { Film }
import ./helpers { dish_of }
import ./notation { read_card }
import ./stage { Outcome }

const grow_tail = "???/?G?/??? divide .../Y../..."

fn tail_trial(cards: [Str]) -> Trial {
  tail = Cut { name: "tail", squares: [Square { x: 1, y: 1 }] }
  Trial(cards.map(read_card), Silhouette("tO"), [tail, tail])
}

fn outcomes(trial: Trial) -> List<Outcome> { trial.stages.map(stage => stage.outcome) }

test "a tail that grows back after every cut passes" {
  trial = tail_trial([grow_tail])
  expect trial.is_passed()
  expect Film(trial).frames.map(frame => (frame.stage, frame.generation))
    == [(0, 0), (0, 1), (1, 0), (1, 1), (2, 0), (2, 1)]
  expect Film(trial).frames[2].dish == dish_of("..../..G./....")
}

test "a body of the wrong shape is never cut" {
  expect outcomes(tail_trial([])) == [:misshapen]
  expect outcomes(tail_trial(["???/?G?/??? divide .../Y.Y/..."])) == [:misshapen]
}

test "a body can grow and still fail to heal" {
  trial = tail_trial(["???/YG?/??? become B", grow_tail])
  expect outcomes(trial) == [:whole, :misshapen] and not trial.is_passed()
}

test "each cut is made in the body that the last one left" {
  heals_once = [
    "???/YG?/??? become B",
    grow_tail,
    "???/PB?/??? become P",
    "???/?B?/??? divide .../P../...",
  ]
  expect outcomes(tail_trial(heals_once)) == [:whole, :whole, :misshapen]
  expect not tail_trial(heals_once).is_passed()
}

test "the right shape doesn't count while its colors flicker" {
  trial = tail_trial([grow_tail, "???/?Y?/??? become B", "???/?B?/??? become Y"])
  expect outcomes(trial) == [:looping]
}

test "the right shape doesn't count if it falls apart later" {
  cards = ["???/YG?/??? become P", grow_tail, "???/?Y?/??? become B", "???/?B?/??? die"]
  expect outcomes(tail_trial(cards)) == [:misshapen]
}
