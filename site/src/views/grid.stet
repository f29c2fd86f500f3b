// The grid that a lizard is painted on, and the brushes.
import icons { Icon }
import ../rules/dish { Direction, Square }
import ../rules/drawing { Brush, grid_height, grid_width, is_on_grid }
import ../rules/silhouette { Part }
import ../workshop

const brushes: List<Brush> =
  Part.all.map(part => Brush.part(part)) + [Brush.first_cell, Brush.eraser]

// Each part has a sign as well as a color, for people who can't tell the colors apart.
table sign_of(part: Part) -> Str {
  :head            => "◆"
  :trunk           => "■"
  :tail            => "▬"
  :tail_tip        => "•"
  :left_hind_leg   => "↖"
  :left_front_leg  => "↗"
  :right_hind_leg  => "↙"
  :right_front_leg => "↘"
}

pub view Brushes() {
  <div class="brushes" role="group" aria-label="Brushes">
    for i, brush in brushes key i {
      <button
        class="small"
        aria-pressed={brush == workshop.brush}
        on.click={workshop.pick_brush(brush)}
      >
        match brush {
          :part(part) => {
            <Paint part={part}/>
            <span class="words">{part.label}</span>
          }
          :first_cell => {
            <span class="first-cell"></span>
            <span class="words">"first cell"</span>
          }
          :eraser => {
            <Icon name={icons.eraser}/>
            <span class="words">"eraser"</span>
          }
        }
      </button>
    }
  </div>
}

view Paint(part: Part) {
  <span class="paint is-{part.name}" aria-hidden="true">{sign_of(part)}</span>
}

pub view Grid() {
  var cursor = workshop.drawing.first_cell

  fn step(direction: Direction) {
    if is_on_grid(@cursor.toward(direction)) { @cursor = @cursor.toward(direction) }
  }

  fn dab(brush: Brush) {
    square = @cursor
    workshop.change(design => design.drawing.paint(brush, square))
  }

  fn press(event: PointerEvent) {
    square = square_under(event) else return
    if event.button != 0 or not is_on_grid(square) { return }
    @cursor = square
    workshop.begin_stroke(event.id, square)
  }

  drawing = workshop.drawing

  <div
    class="grid"
    role="application"
    aria-label="The grid. Move with the arrow keys, paint with Enter or Space, and erase with Delete."
    tabindex="0"
    on.pointerdown={press(event)}
    on.pointermove={workshop.extend_stroke(event.id, square_under(event) else return)}
    on.pointerup={workshop.end_stroke(event.id)}
    on.pointercancel={workshop.end_stroke(event.id)}
    on.wheel={if workshop.is_in_stroke { event.prevent_default() }}
    on.keydown.left.prevent={step(:left)}
    on.keydown.right.prevent={step(:right)}
    on.keydown.up.prevent={step(:up)}
    on.keydown.down.prevent={step(:down)}
    on.keydown.enter={dab(workshop.brush)}
    on.keydown.space.prevent={dab(workshop.brush)}
    on.keydown={if event.key is "Delete" | "Backspace" { dab(:eraser) }}
  >
    for y in 0..grid_height {
      for x in 0..grid_width {
        square = Square { x, y }
        <div class="square" class.cursor={square == @cursor}>
          if drawing.at(square) is some(part) { <Paint part={part}/> }
          if square == drawing.first_cell { <span class="first-cell"></span> }
        </div>
      }
    }
  </div>
  <p class="sr-only position" role="status">
    "Column {@cursor.x + 1}, row {@cursor.y + 1}: {drawing.at(@cursor)?.label else "empty"}"
    if @cursor == drawing.first_cell { ", with the first cell" }
  </p>
}

fn square_under(event: PointerEvent) -> Square? {
  Square {
    x: try (event.x / event.width * F64(grid_width)).floor().to_int(),
    y: try (event.y / event.height * F64(grid_height)).floor().to_int(),
  }
}
