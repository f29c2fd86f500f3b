// All that a maker chooses about a lizard, and what may be wrong with it.
import ./card { Card }
import ./dish { Color, Square }
import ./drawing { Drawing, grid_height, grid_width }
import ./level { Allowance, Injury, Level, cuts_for, takes }
import ./silhouette { Part }
import ./snip { piece_around }
import ./stack { is_allowed }
import ./trial { Trial }

pub const longest_name = 30
pub const most_cards = 14
pub const most_cuts = 5

pub data Design { name: Text, drawing: Drawing, allowance: Allowance, injuries: List<Injury> }

pub fn Design.blank() -> Design {
  Design {
    name: "My lizard",
    drawing: Drawing.blank(),
    allowance: Allowance { cards: most_cards, colors: Color.all },
    injuries: [:tail],
  }
}

pub fn Design.of(level: Level) -> Design {
  Design {
    name: level.name,
    drawing: Drawing.of(level.silhouette),
    allowance: level.allowance,
    injuries: level.injuries,
  }
}

pub fn is_name(text: Str) -> Bool { 1 <= text.char_count() <= longest_name }

// A copy starts in the middle of the grid, and says that it's a copy if its name has room.
pub fn Design.copied(self) -> Design {
  name = "{@name} copy"
  Design {
    ..self,
    name: if is_name(name) { name } else { @name },
    drawing: Drawing.of(@drawing.silhouette()),
  }
}

pub fn Design.allow(edit self, color: Color, is_allowed: Bool) {
  @allowance.colors = Color.all.filter(other => {
    if other == color { is_allowed } else { @allowance.colors.has(other) }
  })
}

// The page never lets a maker choose the first five, but a link may hold anything.
pub type Problem =
  | too_large
  | bad_name
  | bad_card_limit
  | bad_colors
  | bad_cut_count
  | no_trunk
  | in_pieces(count: Int)
  | first_cell_on(Part)
  | empty_cut(position: Int, injury: Injury)

spec fn has_part(drawing: Drawing, part: Part) -> Bool {
  any square: Square { drawing.at(square) == part }
}

spec fn can_cut(drawing: Drawing, injury: Injury) -> Bool {
  any square: Square { drawing.at(square) is some(part) and takes(injury, part) }
}

// The numbers are the README's, and are written out so that a change to a constant is noticed.
spec fn is_limit_problem(design: Design, problem: Problem) -> Bool {
  colors = design.allowance.colors
  match problem {
    :bad_name => not (1 <= design.name.char_count() <= 30)
    :bad_card_limit => not (1 <= design.allowance.cards <= 14)
    :bad_colors => not colors.has(:green) or colors != Color.all.filter(color => colors.has(color))
    :bad_cut_count => not (1 <= design.injuries.size <= 5)
    else => false
  }
}

spec fn is_body_problem(design: Design, problem: Problem) -> Bool {
  drawing = design.drawing
  match problem {
    :no_trunk => not has_part(drawing, :trunk)
    :in_pieces(count) => count > 1 and count == count_pieces(drawing)
    :first_cell_on(part) => part != :trunk and drawing.at(drawing.first_cell) == part
    :empty_cut(i, injury) => design.injuries.get(i) == injury and not can_cut(drawing, injury)
    else => false
  }
}

pub fn Design.problems(self) -> List<Problem> {
  claim if not @drawing.fits_grid() { result == [Problem.too_large] }
  claim if @drawing.fits_grid() {
    every problem: Problem {
      result.has(problem) == (is_limit_problem(self, problem) or is_body_problem(self, problem))
    }
  }

  // Counting the pieces of a huge drawing would hang the page.
  if not @drawing.fits_grid() { return [:too_large] }
  @limit_problems() + @body_problems()
}

fn Design.limit_problems(self) -> List<Problem> {
  claim every problem: Problem { result.has(problem) == is_limit_problem(self, problem) }

  colors = @allowance.colors
  var problems = List<Problem>()
  if not is_name(@name) { problems.push(:bad_name) }
  if not (1 <= @allowance.cards <= most_cards) { problems.push(:bad_card_limit) }

  // The page shows this list as the colors' priority, so it has to be in that order.
  if not colors.has(:green) or colors != Color.all.filter(color => colors.has(color)) {
    problems.push(:bad_colors)
  }

  if not (1 <= @injuries.size <= most_cuts) { problems.push(:bad_cut_count) }
  problems
}

fn Design.body_problems(self) -> List<Problem> {
  claim every problem: Problem { result.has(problem) == is_body_problem(self, problem) }

  parts = @drawing.body().filter_map(square => @drawing.at(square))
  pieces = count_pieces(@drawing)
  var problems = List<Problem>()
  if not parts.has(:trunk) { problems.push(:no_trunk) }
  if pieces > 1 { problems.push(:in_pieces(pieces)) }
  if @drawing.at(@drawing.first_cell) is some(part) and part != :trunk {
    problems.push(:first_cell_on(part))
  }

  for position, injury in @injuries {
    invariant every problem in problems { is_body_problem(self, problem) }

    if not parts.any(part => takes(injury, part)) { problems.push(:empty_cut(position, injury)) }
  }

  problems
}

fn count_pieces(drawing: Drawing) -> Int {
  var rest = drawing.body(), count = 0
  while not rest.is_empty() {
    piece = piece_around(rest[0], rest)
    rest.retain(square => not piece.has(square))
    count += 1
  }

  count
}

pub fn Design.is_playable(self) -> Bool {
  claim result
    == (@drawing.fits_grid() and every problem: Problem {
      not is_limit_problem(self, problem) and not is_body_problem(self, problem)
    })

  @problems().is_empty()
}

// Nothing wins a draft.
pub fn Design.is_won_by(self, cards: [Card]) -> Bool {
  spec trial = Trial(cards, @drawing.silhouette(), cuts_for(@drawing.silhouette(), @injuries))
  claim result == (@is_playable() and is_allowed(@allowance, cards) and trial.is_passed())

  if not @is_playable() or not @allowance.permits_all(cards) { return false }
  silhouette = @drawing.silhouette()
  Trial(cards, silhouette, cuts_for(silhouette, @injuries)).is_passed()
}

pub fn Problem.words(self) -> Text {
  match self {
    :too_large => "The drawing is larger than {grid_width} by {grid_height}."
    :bad_name => "A name has 1 to {longest_name} characters."
    :bad_card_limit => "The limit has to be 1 to {most_cards} cards."
    :bad_colors => "The colors have to include green, and be listed once each, in order."
    :bad_cut_count => "There have to be 1 to {most_cuts} cuts."
    :no_trunk => "It has no trunk."
    :in_pieces(count) => "The body is in {count} pieces."
    :first_cell_on(part) =>
      "The first cell is on the {part.label}. Put it on the trunk, or outside the body."
    :empty_cut(position, injury) => "Cut {position + 1}, the {injury.label}, takes nothing."
  }
}
