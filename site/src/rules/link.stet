// The text that follows the `#` of a shared link. Links outlive the page that wrote them, so the
// types here are saved types.
import bytes { Bytes }
import codec
import ./card { Action, Card, Wanted }
import ./design { Design }
import ./dish { Color }
import ./puzzle { Puzzle, Refusal }

pub const link_prefix = "lizard="

data Parcel { design: Design, solution: List<PackedCard> }

Parcel is Bytes

// Fourteen pictures that were written out in full would make too long a link.
data PackedCard { color: Color, picture: [Code; 8], action: Action, is_mirrored: Bool }

type Code = u8 where it <= 6

table code_of(wanted: Wanted) -> Code {
  :anything         => 0
  :empty            => 1
  :alive            => 2
  :colored(:green)  => 3
  :colored(:yellow) => 4
  :colored(:blue)   => 5
  :colored(:pink)   => 6
}

table wanted_of(code: Code) -> Wanted {
  0    => :anything
  1    => :empty
  2    => :alive
  3    => :colored(:green)
  4    => :colored(:yellow)
  5    => :colored(:blue)
  else => :colored(:pink)
}

fn pack(card: Card) -> PackedCard {
  var picture: [Code; 8] = [0; 8]
  for i, wanted in card.picture { picture[i] = code_of(wanted) }
  PackedCard { color: card.color, picture, action: card.action, is_mirrored: card.is_mirrored }
}

fn unpack(packed: PackedCard) -> Card {
  var picture = [Wanted.anything; 8]
  for i, code in packed.picture { picture[i] = wanted_of(code) }
  Card { color: packed.color, picture, action: packed.action, is_mirrored: packed.is_mirrored }
}

pub fn write_link(puzzle: Puzzle) -> Text { spell(puzzle.design, puzzle.solution) }

// Only tests have reason to spell out anything but a Puzzle.
pub fn spell(design: Design, solution: [Card]) -> Text {
  link_prefix + codec.base64_url(bytes.encode(Parcel { design, solution: solution.map(pack) }))
}

pub fn read_link(text: Str) -> Puzzle {
  code = text.strip_prefix(link_prefix) else fail Refusal.unreadable
  written = codec.from_base64(code) else fail Refusal.unreadable
  parcel = bytes.try_decode<Parcel>(written) else fail Refusal.unreadable
  Puzzle(parcel.design, parcel.solution.map(unpack))
}
