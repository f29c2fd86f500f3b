// The shape that a level asks for.
import ./dish { Color, Dish, Square }

// The parts say where the scissors cut and how a cell is drawn. The cells can't see them.
//
// A lizard is seen from above with its head to the right, so its left legs are the ones that Injury
// and the page call upper. Saves and links hold these names, so they have to stay.
pub table Part    | letter: u8 | label: Str {
  head            | 'h'        | "head"
  trunk           | '#'        | "trunk"
  tail            | 't'        | "tail"
  tail_tip        | 'u'        | "tail tip"
  left_hind_leg   | 'a'        | "upper hind leg"
  left_front_leg  | 'b'        | "upper front leg"
  right_hind_leg  | 'c'        | "lower hind leg"
  right_front_leg | 'd'        | "lower front leg"
}

// `start` is the dish with its one living cell.
pub data Silhouette { parts: Map<Square, Part>, start: Dish }

// Reads a drawing made of the parts' letters, with `.` for a gap. The first cell is `O` if it's in
// the trunk, or `o` if it's outside the body. The dish has an empty square to spare on every side.
pub fn Silhouette.new(drawing: Str) -> Silhouette {
  lines = drawing.lines()
  empty_row = List<Color?>.filled(lines[0].size + 2, none)
  var start = Dish { rows: List.filled(lines.size + 2, empty_row) }
  var parts = Map<Square, Part>()
  for row, line in lines {
    for column, letter in line.bytes {
      square = Square { x: column + 1, y: row + 1 }
      if letter is 'O' | 'o' { start.rows[square.y][square.x] = Color.green }
      if read_part(letter) is some(part) { parts[square] = part }
    }
  }

  Silhouette { parts, start }
}

fn read_part(letter: u8) -> Part? {
  if letter == 'O' { Part.trunk } else { Part.all.first_where(part => part.letter == letter) }
}

pub fn Silhouette.first_cell(self) -> Square {
  @start.squares().first_where(square => @start.at(square) is not none)
    else panic("a lizard starts from a cell")
}

pub type Fault = extra | missing

// Only the shape counts, so a cell may be of any color.
pub fn Silhouette.fault_at(self, dish: Dish, square: Square) -> Fault? {
  match (@parts.has(square), dish.at(square)) {
    (true, none) => :missing
    (false, some(_)) => :extra
    else => none
  }
}

pub fn Silhouette.count(self, dish: Dish, fault: Fault) -> Int {
  dish.squares().count(square => @fault_at(dish, square) == fault)
}

pub fn Silhouette.is_filled_by(self, dish: Dish) -> Bool {
  claim result == (every square: Square { @parts.has(square) == (dish.at(square) is not none) })

  @parts.all((square, _) => dish.at(square) is not none)
    and dish.squares().all(square => @fault_at(dish, square) is none)
}
