import ./helpers { dish_of }
import ./notation { read_card }

const center = Square { x: 1, y: 1 }

fn matches_center(card: Str, drawing: Str) -> Bool {
  read_card(card).matches(dish_of(drawing), center)
}

test "a card is only for cells of its own color" {
  expect matches_center("???/?G?/??? die", ".../.G./...")
  expect not matches_center("???/?G?/??? die", ".../.Y./...")
  expect not matches_center("???/?G?/??? die", "GGG/G.G/GGG")
}

test "a picture can ask for an empty square, any cell, or a color" {
  dishes = [".../.G./...", ".../YG./...", ".../BG./..."]
  expect dishes.map(dish => matches_center("???/?G?/??? die", dish)) == [true, true, true]
  expect dishes.map(dish => matches_center("???/_G?/??? die", dish)) == [true, false, false]
  expect dishes.map(dish => matches_center("???/*G?/??? die", dish)) == [false, true, true]
  expect dishes.map(dish => matches_center("???/YG?/??? die", dish)) == [false, true, false]
}

test "all eight neighbors have to match, each in its own place" {
  expect matches_center("YBP/_GY/GPB die", "YBP/.GY/GPB")

  var dish = dish_of("YYY/YGY/YYY")
  changed = center.toward(Direction.all[each(0..8)])
  dish.rows[changed.y][changed.x] = Color.blue
  expect not read_card("YYY/YGY/YYY die").matches(dish, center)
}

test "only a mirrored card matches upside down, and none swaps left and right" {
  expect not matches_center("Y??/?G?/??? die", ".../.G./Y..")
  expect matches_center("Y??/?G?/??? die mirrored", ".../.G./Y..")
  expect matches_center("Y??/?G?/??? die mirrored", "Y../.G./...")
  expect not matches_center("Y??/?G?/??? die mirrored", "..Y/.G./..Y")
}

test "squares beyond the rim are empty" {
  expect read_card("___/_G_/___ die").matches(dish_of("G"), Square { x: 0, y: 0 })
}

test "the first matching card is the one obeyed" {
  cards = ["???/?Y?/??? die", "???/?G?/??? become B", "???/?G?/??? die"].map(read_card)
  expect first_match(cards, dish_of(".../.G./..."), center) == 1
  expect first_match(cards, dish_of(".../.P./..."), center) is none
}
