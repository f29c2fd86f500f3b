// The drawing board, and the changes that are made on it to the open lizard.
import extra/undo
import ./game
import ./rules/card { Card }
import ./rules/design { Design }
import ./rules/dish { Square }
import ./rules/drawing { Brush, Drawing }
import ./rules/lizard { Lizard }

var is_editing = false

// A draft has nothing else to show, and nor does a lizard that another tab is drawing.
pub live is_open = game.lizard is some(lizard)
  and (@is_editing or lizard.is_being_drawn or not lizard.design.is_playable())

// A stroke is saved when it ends, as one step for Undo.
data Stroke { pointer: Int, last: Square, drawing: Drawing }

var stroke: Stroke? = none
pub var brush = Brush.part(:trunk)
pub var history = undo.History<Design>.new()

pub live design = Design { ..game.design, drawing: @stroke?.drawing else game.design.drawing }

pub fn start_blank() {
  leave()
  start(Design.blank(), [])
}

pub fn start_copy() {
  leave()
  start(game.design.copied(), game.cards)
}

fn start(design: Design, cards: [Card]) {
  game.add_lizard(Lizard.made(design, cards))
  @is_editing = true
}

pub fn enter() {
  @is_editing = true
  game.load()
}

pub fn leave() {
  if @is_open {
    game.change_lizard(lizard => lizard.leave_drawing())
    game.load()
  }

  close()
}

pub fn close() {
  @is_editing = false
  forget_changes()
}

pub fn forget_changes() {
  @stroke = none
  @history.clear()
}

pub fn pick_brush(brush: Brush) { @brush = brush }

pub fn begin_stroke(pointer: Int, square: Square) {
  if @stroke is not none { return }
  @stroke = Stroke { pointer, last: square, drawing: game.design.drawing }
  extend_stroke(pointer, square)
}

pub fn extend_stroke(pointer: Int, square: Square) {
  brush_in_hand = @brush
  if edit @stroke is some(stroke) and stroke.pointer == pointer {
    stroke.drawing.paint_line(brush_in_hand, stroke.last, square)
    stroke.last = square
  }
}

pub fn end_stroke(pointer: Int) {
  if @stroke?.pointer != pointer { return }
  painted = copy @design.drawing
  change(design => design.drawing = copy painted)
}

pub fn change(make_change: pure fn(edit Design)) {
  var changed = copy game.design
  @history.change(edit changed, make_change)
  save(changed)
}

// The field has an Undo of its own, so the history leaves the name alone.
pub fn rename(name: Text) { save(Design { ..game.design, name }) }

pub fn undo_change() {
  var earlier = copy game.design
  if @history.undo(edit earlier) { save(Design { ..earlier, name: game.design.name }) }
}

pub fn redo_change() {
  var later = copy game.design
  if @history.redo(edit later) { save(Design { ..later, name: game.design.name }) }
}

// If another tab got there first, the save keeps that tab's design, and this one follows it.
fn save(changed: Design) {
  @stroke = none
  seen = copy game.design
  if changed == seen { return }
  game.change_lizard(lizard => lizard.redraw(seen, changed))
  if game.design != changed { forget_changes() }
  enter()
}
