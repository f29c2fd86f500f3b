import ./notation { read_card }

const allowance = Allowance { cards: 3, colors: [:green, :yellow], has_mirror: false }

test "a stack refuses a color or a mirror that its level doesn't have" {
  forbidden = read_card(
    each(
      "???/?B?/??? die",
      "B??/?G?/??? die",
      "???/?G?/??? become B",
      "???/?G?/??? divide .../.../..B",
      "???/?G?/??? die mirrored",
    )
  )
  allowed = read_card("*_Y/?G?/??? divide G../.../..Y")
  var stack = Stack(allowance, [forbidden, allowed])
  stack.rewrite(stack.entries[0].id, forbidden)
  expect stack.cards() == [allowed]
}

test "cards are moved, rewritten and removed by their ids, and a full stack takes no more" {
  cards = ["die", "become G", "become Y", "divide Y../.../..."].map(
    action => read_card("???/?G?/??? {action}")
  )
  var stack = Stack(allowance, cards)
  expect stack.cards() == cards[..3]
  stack.move(0, 2)
  expect stack.cards() == [cards[1], cards[2], cards[0]]
  stack.rewrite(0, cards[3])
  stack.remove(1)
  expect stack.cards() == [cards[2], cards[3]]
}
