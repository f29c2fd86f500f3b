// A short way to write cards in the source, for the levels and the tests:
//
//     ???/_G*/??? divide .B./Y../... mirrored
//     ???/?Y?/??? become P
//     ???/?P?/??? die
//
// The first word is the picture, row by row, with the cell itself in the middle. There `?` is
// anything, `_` is empty, `*` is any cell, and a letter is a color. Nothing that a player types
// comes here, so a mistake panics.
import ./card { Action, Card, Wanted }
import ./dish { Color, Direction }

const middle = 5
const row_length = 4

pub fn read_card(text: Str) -> Card {
  words = text.words().list()
  var picture = [Wanted.anything; 8]
  for direction in Direction.all {
    picture[Int(direction)] = read_wanted(letter_toward(words[0], direction))
  }

  Card {
    color: read_color(words[0][middle]),
    picture,
    action: read_action(words[1..]),
    is_mirrored: text.ends_with(" mirrored"),
  }
}

fn letter_toward(drawing: Str, direction: Direction) -> u8 {
  drawing[middle + direction.dy * row_length + direction.dx]
}

fn read_color(letter: u8) -> Color { Color.from_letter(letter) else panic("not a color") }

fn read_wanted(letter: u8) -> Wanted {
  match letter {
    '?' => :anything
    '_' => :empty
    '*' => :alive
    else => :colored(read_color(letter))
  }
}

fn read_action(words: [Str]) -> Action {
  match words {
    ["die", ..] => :die
    ["become", color, ..] => :become(read_color(color[0]))
    ["divide", drawing, ..] => {
      var daughters: [Color?; 8] = [none; 8]
      for direction in Direction.all {
        daughters[Int(direction)] = Color.from_letter(letter_toward(drawing, direction))
      }

      :divide(daughters)
    }
    else => panic("not an action")
  }
}
