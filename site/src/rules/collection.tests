import json
import ./design { Design }
import ./helpers { newt, newt_cards }

test "lizards keep their order and their work, and a deleted one's id isn't used again" {
  var collection = Collection()
  ids = [0, 1, 2, 3].map(size => collection.add(Lizard.made(newt, newt_cards[..size])))
  collection.remove(ids[0])
  collection.remove(ids[3])
  collection.change(ids[3], lizard => lizard.leave_drawing())
  collection = json.decode<Collection>(json.encode(collection))
  newest = collection.add(Lizard.made(newt, []))
  expect not ids.has(newest) and collection.lizards.keys() == [ids[1], ids[2], newest]
  expect collection.lizards.values().map(lizard => lizard.cards.size) == [1, 2, 0]
}

test "a lizard is received once, and any difference in it or its solution makes another" {
  var collection = Collection()
  _ = collection.add(Lizard.made(newt, newt_cards))
  puzzles = [
    Puzzle(newt, newt_cards),
    Puzzle(newt, newt_cards.reversed()),
    Puzzle(Design { ..newt, name: "newt" }, newt_cards),
    Puzzle(Design { ..newt, injuries: [:tail, :tail] }, newt_cards),
  ]
  ids = puzzles.map(puzzle => collection.receive(puzzle))
  expect puzzles.map(puzzle => collection.receive(puzzle)) == ids and collection.lizards.size == 5
}

test "an arrival is what receiving would add, even if an edited save has taken its link as an id" {
  puzzle = Puzzle(newt, newt_cards)
  (taken, id) = each((Text("own-1"), write_link(puzzle)), (write_link(puzzle), Text("own-1")))
  var collection = Collection()
  collection.lizards[taken] = Lizard.made(newt, [])
  arrival = collection.arrival_for(puzzle, 1)
  with_arrival = collection.with_arrivals([arrival])
  expect arrival.id == id and collection.receive(puzzle) == id
  expect with_arrival.lizards == collection.lizards and collection.lizards.size == 2
}
