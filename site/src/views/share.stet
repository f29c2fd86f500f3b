// The link that sends the open lizard to a friend.
import browser
import icons { Icon }
import widgets/dialog
import ../game
import ../rules/link { write_link }
import ../rules/puzzle { Puzzle, puzzle_to_share }

pub view Share() {
  var is_open = false

  <button class="ghost small" on.click={@is_open = true}>
    <Icon name={icons.share_2}/>"Share"
  </button>
  if @is_open {
    <dialog.Dialog class="share" aria-label="Share this lizard" on.close={@is_open = false}>
      <h2>"Share {game.challenge.name}"</h2>
      if game.challenge.solution is some(solution)
          and puzzle_to_share(game.design, solution.cards) is some(puzzle) {
        <Link puzzle={puzzle} on.close={@is_open = false}/>
      } else {
        <p>"Solve it first. Only a lizard whose cards have passed the test can be shared."</p>
        <footer><button class="primary" on.click={@is_open = false}>"Close"</button></footer>
      }
    </dialog.Dialog>
  }
}

view Link(puzzle: Puzzle, on.close) {
  var page = "{window.origin}{window.location.pathname}"
  var notice = ""
  live link = "{@page}#{write_link(puzzle)}"

  action copy_link() {
    skip if running

    @notice = if await Clipboard.write(@link) {
      "Copied."
    } else {
      "This browser wouldn't copy it. Select the link, and copy it yourself."
    }
  }

  <p>
    "This link holds the lizard and its solution, which your friend sees only by asking for a hint."
  </p>
  <textarea aria-label="Link" readonly value={@link}></textarea>
  <p class="muted" role="status">{@notice}</p>
  <footer>
    <button on.click={on.close()}>"Close"</button>
    <button class="primary" autofocus on.click={copy_link()}>"Copy the link"</button>
  </footer>
}
