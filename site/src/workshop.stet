// The drawing board, and the changes that are made on it to the open lizard.
import extra/undo
import widgets/dialog
import ./desk
import ./game
import ./rules/card { Card }
import ./rules/design { Design }
import ./rules/dish { Square }
import ./rules/drawing { Brush, Drawing }

// This tab has chosen to draw, so the board stays until the player leaves it.
var is_held_open = false

// A draft has nothing else to show, and nor does a lizard that another tab is drawing.
pub live is_open = game.lizard is some(lizard)
  and (@is_held_open or lizard.is_being_drawn or not lizard.design.is_playable())

pub live lapsed_win: List<Card>? = game.lizard?.lapsed_win()

// A stroke is saved when it ends, as one step for Undo.
data Stroke { pointer: Int, last: Square, drawing: Drawing }

var stroke: Stroke? = none
pub var brush = Brush.part(:trunk)
pub var history = undo.History<Design>.new()

pub live is_in_stroke = @stroke is not none

// Only what has a fixed size may show a stroke before it ends. If the page's length followed it,
// the grid could scroll under the pointer.
pub live drawing = @stroke?.drawing else game.design.drawing

// Setting up the desk stops any test that's running there, and ends Undo for the cards.
pub fn open() {
  @is_held_open = true
  desk.set_up()
}

// Unlike `leave`, this saves nothing and asks nothing, so the drawing can be finished later.
pub fn close() {
  @is_held_open = false
  reset_stroke_and_undo()
}

pub fn reset_stroke_and_undo() {
  @stroke = none
  @history.clear()
}

pub action play() {
  skip if running

  _ = await leave()
}

// Returns false if the board stays open. It tries before it asks, since the newest save decides
// whether a medal would go, and this tab may have missed that.
pub fn leave() -> Bool {
  while @is_open {
    game.change_lizard(lizard => lizard.leave_drawing())
    lapsed = copy @lapsed_win else {
      // Leaving may have set aside cards that the new limits forbid.
      desk.set_up()
      break
    }

    // The question is withdrawn if another tab settles it, as by an Undo.
    is_given_up = await race(
      () => await ask_to_give_up(lapsed),
      () => {
        await until @lapsed_win != lapsed
        false
      },
    )

    if not is_given_up { return false }
  }

  close()
  true
}

fn ask_to_give_up(lapsed: List<Card>) -> Bool {
  is_sure = await dialog.confirm(
    "Give up the medal for {game.challenge.name}?",
    detail: "Your solution of {lapsed.size.with_noun("card", "cards")} no longer wins it. If you "
      + "leave the drawing, the medal goes, and so does Undo. That stack moves to Earlier stacks, "
      + "and you can't share the lizard until you solve it again.",
    accept: "Give it up",
    decline: "Keep drawing",
    is_destructive: true,
  )
  if is_sure { give_up(lapsed) }
  is_sure
}

fn give_up(lapsed: List<Card>) { game.change_lizard(lizard => lizard.give_up(lapsed)) }

pub fn pick_brush(brush: Brush) { @brush = brush }

pub fn begin_stroke(pointer: Int, square: Square) {
  if @stroke is not none { return }
  @stroke = Stroke { pointer, last: square, drawing: game.design.drawing }
  extend_stroke(pointer, square)
}

pub fn extend_stroke(pointer: Int, square: Square) {
  brush_in_hand = @brush
  if edit @stroke is some(stroke) and stroke.pointer == pointer {
    stroke.drawing.paint_line(brush_in_hand, stroke.last, square)
    stroke.last = square
  }
}

pub fn end_stroke(pointer: Int) {
  if @stroke?.pointer != pointer { return }
  painted = copy @drawing
  change(design => design.drawing = copy painted)
}

pub fn change(make_change: pure fn(edit Design)) {
  var changed = copy game.design
  @history.change(edit changed, make_change)
  save(changed)
}

// The field has an Undo of its own, so the history leaves the name alone.
pub fn rename(name: Text) { save(Design { ..game.design, name }) }

pub fn undo_change() {
  var earlier = copy game.design
  if @history.undo(edit earlier) { save(Design { ..earlier, name: game.design.name }) }
}

pub fn redo_change() {
  var later = copy game.design
  if @history.redo(edit later) { save(Design { ..later, name: game.design.name }) }
}

// If another tab got there first, the save keeps that tab's design, and this one follows it.
fn save(changed: Design) {
  @stroke = none
  seen = copy game.design
  if changed == seen { return }
  game.change_lizard(lizard => lizard.redraw(seen, changed))
  if game.design != changed { reset_stroke_and_undo() }

  // The board may have opened by itself, for a draft or for another tab's drawing. Now that this
  // tab has drawn too, it stays even if the other tab leaves.
  @is_held_open = true

  // The desk would otherwise keep the old limits, and take this change for another tab's.
  desk.set_up()
}
