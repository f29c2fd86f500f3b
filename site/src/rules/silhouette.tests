import ./helpers { dish_of }

test "a drawing gives one green cell in a dish with a margin" {
  expect Silhouette("tOh").start == dish_of("...../..G../.....")
  expect Silhouette("tOh").parts.values() == [Part.tail, Part.trunk, Part.head]
  expect Silhouette("toh").parts.values() == [Part.tail, Part.head]
}

test "a silhouette is filled by cells of any color, with none missing and none to spare" {
  silhouette = Silhouette("tOh")
  expect silhouette.is_filled_by(dish_of("...../.PBY./....."))
  expect not silhouette.is_filled_by(dish_of("...../.PB../....."))
  expect not silhouette.is_filled_by(dish_of("...../.PBY./....G"))

  lopsided = dish_of("G..../..B../.....")
  expect (silhouette.count(lopsided, :missing), silhouette.count(lopsided, :extra)) == (2, 1)
}

test "the first cell is found inside the body or outside it" {
  expect Silhouette("tOh").first_cell() == Square { x: 2, y: 1 }
  expect Silhouette("t#h\n..o").first_cell() == Square { x: 3, y: 2 }
}
