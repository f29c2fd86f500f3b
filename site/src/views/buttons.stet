// Buttons that more than one view needs.
import icons { Icon }

pub view UndoAndRedo(can_undo: Bool, can_redo: Bool, is_small: Bool = false, on.undo, on.redo) {
  <button
    class="ghost icon"
    class.small={is_small}
    aria-label="Undo"
    data-tip="Undo"
    disabled={not can_undo}
    on.click={on.undo()}
  >
    <Icon name={icons.undo_2}/>
  </button>
  <button
    class="ghost icon"
    class.small={is_small}
    aria-label="Redo"
    data-tip="Redo"
    disabled={not can_redo}
    on.click={on.redo()}
  >
    <Icon name={icons.redo_2}/>
  </button>
}

// This button may stay where it is, and stand for the next thing to remove by the time that a
// double click's second half lands. So only the first half counts.
pub view RemoveButton(on.remove, children: view(), ...button) {
  <button ... on.click={if event.click_count <= 1 { on.remove() }}>
    children()
  </button>
}
