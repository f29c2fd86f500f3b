import ./helpers { dish_of }
import ./notation { read_card }

test "a stage may take sixty generations, and no more" {
  cards = [read_card("???/?G?/??? divide .../G../...")]
  within = run_stage(cards, Silhouette("O"), dish_of(".".repeat(60) + "G"))
  beyond = run_stage(cards, Silhouette("O"), dish_of(".".repeat(61) + "G"))
  expect (within.outcome, beyond.outcome) == (:misshapen, :out_of_time)
}

test "a loop is shown once round, after whatever led into it" {
  cards = ["G?/??? become Y", "Y?/??? become B", "B?/??? become P", "P?/??? become Y"].map(
    card => read_card("???/?{card}")
  )
  expect run_stage(cards, Silhouette("O"), dish_of("G"))
    == Stage { generations: ["G", "Y", "B", "P"].map(dish_of), outcome: :looping }
}

test "a body that keeps its shape while its colors ripen isn't looping" {
  cards = ["???/?G?/??? become Y", "???/?Y?/??? become B", "???/?B?/??? divide .../P../..."]
  silhouette = Silhouette("tO")
  stage = run_stage(cards.map(read_card), silhouette, silhouette.start)
  expect stage.outcome == :whole and stage.generations.size == 4
}
