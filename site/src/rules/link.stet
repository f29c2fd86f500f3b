// The text that follows the `#` of a shared link. Links outlive the page that wrote them, so the
// types here are saved types.
import bytes { Bytes }
import codec
import ./card { Action, Card, Wanted }
import ./design { Design }
import ./dish { Color }
import ./puzzle { Puzzle, Refusal }

pub const link_prefix = "lizard="

data Parcel { design: Design, solution: List<PackedCard> }

Parcel is Bytes

// Fourteen pictures that were written out in full would make too long a link.
data PackedCard { color: Color, picture: [u8; 8], action: Action, is_mirrored: Bool }
  where picture.all(code => code <= 6)

table code_of(wanted: Wanted) -> u8 {
  :anything         => 0
  :empty            => 1
  :alive            => 2
  :colored(:green)  => 3
  :colored(:yellow) => 4
  :colored(:blue)   => 5
  :colored(:pink)   => 6
}

table wanted_of(code: u8) -> Wanted {
  0    => :anything
  1    => :empty
  2    => :alive
  3    => :colored(:green)
  4    => :colored(:yellow)
  5    => :colored(:blue)
  else => :colored(:pink)
}

fn pack(card: Card) -> PackedCard {
  claim unpack(result) == card

  var picture: [u8; 8] = [0; 8]
  for i, wanted in card.picture { picture[i] = code_of(wanted) }
  PackedCard { color: card.color, picture, action: card.action, is_mirrored: card.is_mirrored }
}

fn unpack(packed: PackedCard) -> Card {
  var picture = [Wanted.anything; 8]
  for i, code in packed.picture { picture[i] = wanted_of(code) }
  Card { color: packed.color, picture, action: packed.action, is_mirrored: packed.is_mirrored }
}

pub fn write_link(puzzle: Puzzle) -> Text { spell(puzzle.design, puzzle.solution) }

// Only tests have reason to spell out anything but a Puzzle.
pub fn spell(design: Design, solution: [Card]) -> Text {
  claim unspell(result) is some(back) and back.0 == design and back.1 == solution

  link_prefix + codec.base64_url(bytes.encode(Parcel { design, solution: solution.map(pack) }))
}

pub fn read_link(text: Str) -> Puzzle {
  claim succeeds == (unspell(text) is some(held) and held.0.is_won_by(held.1))

  (design, solution) = unspell(text) else fail Refusal.unreadable
  Puzzle(design, solution)
}

fn unspell(text: Str) -> (Design, List<Card>)? {
  written = try codec.from_base64(try text.strip_prefix(link_prefix))
  parcel = try bytes.try_decode<Parcel>(written)
  (parcel.design, parcel.solution.map(unpack))
}

// A link gives back exactly the lizard and the solution that were shared.
pub proof fn link_reads_back(puzzle: Puzzle) {
  claim read_link(write_link(puzzle)) returns received and received == puzzle
}
