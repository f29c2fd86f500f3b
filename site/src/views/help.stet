// The rules of the game, and the hint for a level.
import icons { Icon }
import widgets/dialog
import ../desk
import ../game
import ../rules/challenge { Solution }
import ../rules/stage { patience }
import ./tiles { Swatch }

pub view HowToPlay() {
  var is_open = false

  <button
    class="ghost icon"
    aria-label="How to play"
    data-tip="How to play"
    on.click={@is_open = true}
  >
    <Icon name={icons.book_open}/>
  </button>
  if @is_open {
    <dialog.Dialog class="help" aria-label="The rules" on.close={@is_open = false}>
      <h2 tabindex="-1" autofocus>"How to play"</h2>
      <Rules/>
      <footer><button class="primary" on.click={@is_open = false}>"Got it"</button></footer>
    </dialog.Dialog>
  }
}

view Rules() {
  <p>
    "Write cards that grow one green cell until it fills the pale squares. Then run the test, and "
    "see whether the same cards can repair what the scissors take."
  </p>
  <h3>"Reading a card"</h3>
  <p>
    <b>"When"</b> " shows a cell among its eight neighbors. Click a square to ask for a color "
    <Swatch shows={:colored(:yellow)}/> ", any cell " <Swatch shows={:alive}/>
    " or an empty square " <Swatch shows={:empty}/> ". A question mark accepts anything. "
    <b>"Then"</b> " shows what the cell does. It divides into the squares that you fill, changes "
    "color, or dies. A mirrored card also works upside down."
  </p>
  <h3>"Each generation"</h3>
  <p>
    "All cells look at the same old generation, and then act at once. Each obeys only its first "
    "matching card, even if that does nothing. Daughters are born only in squares that were empty. "
    "Where births compete (✳), the card nearer the top wins, and within one card green beats "
    "yellow, then blue, then pink."
  </p>
  <h3>"Healing"</h3>
  <p>
    "A body counts only when it fills the silhouette cell for cell, in any colors, and has stopped "
    "changing for good. It has {patience} generations to grow, and as many for each wound."
  </p>
  <h3>"Idle cards"</h3>
  <p>
    "After a win, each card that changed no cell in the test is labeled idle. A button removes them, "
    "and the win counts for the shorter stack. Undo brings them back. An idle card stays if it's "
    "needed to keep a cell from obeying a lower one."
  </p>
  <h3>"Your own lizards"</h3>
  <p>
    "Draw one from a blank, or from a copy of any other. Drag over the grid to paint, or use the "
    "arrow keys, Enter and Delete. Once you have solved it, Share gives you a link for a friend."
  </p>
}

pub view Hint(solution: Solution) {
  var is_open = false

  fn deal(count: Int) {
    desk.replace_cards(solution.cards[..count])
    @is_open = false
  }

  <button class="ghost small" on.click={@is_open = true}>
    <Icon name={icons.lightbulb}/>"Hint"
  </button>
  if @is_open {
    <dialog.Dialog class="help" aria-label="A hint" on.close={@is_open = false}>
      <h2>{game.challenge.name}</h2>
      <p>{solution.hint}</p>
      <p class="muted">
        "Still stuck? You can swap your cards for a solution's. Yours will be kept under "
        "Earlier stacks, beside Undo."
      </p>
      <footer>
        <button on.click={deal(solution.cards.size - 1)}>"All but its last card"</button>
        <button on.click={deal(solution.cards.size)}>"The whole solution"</button>
        <button class="primary" autofocus on.click={@is_open = false}>"Keep trying"</button>
      </footer>
    </dialog.Dialog>
  }
}
