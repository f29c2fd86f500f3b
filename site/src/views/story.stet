// The open lizard's name and target, and what can be done with it.
import icons { Icon }
import widgets/dialog
import ../game
import ../lifetime
import ../navigation
import ../workshop
import ./help { Hint }
import ./share { Share }

pub view Story() {
  <div class="story">
    <h2>{game.challenge.name}</h2>
    <span class="par muted">
      if game.challenge.par() is some(par) {
        "★ for {par.with_noun("card", "cards")}"
      } else {
        "Not solved yet"
      }
    </span>
    <div class="actions">
      if game.challenge.solution is some(solution) { <Hint solution={solution}/> }
      <Share/>
      if game.lizard is some(lizard) and not lizard.is_received() {
        <button class="ghost small" on.click={workshop.open()}>
          <Icon name={icons.pencil}/>"Edit"
        </button>
      }
      <CopyAndDelete/>
    </div>
    <p>{game.challenge.story}</p>
  </div>
}

pub view CopyAndDelete() {
  <button
    class="ghost small"
    data-tip="Draw your own from a copy"
    on.click={navigation.start_copy()}
  >
    <Icon name={icons.copy_plus}/>"Copy"
  </button>
  if game.lizard is not none {
    <button
      class="ghost icon small"
      aria-label="Delete"
      data-tip="Delete"
      on.click={ask_to_delete()}
    >
      <Icon name={icons.trash_2}/>
    </button>
  }
}

action ask_to_delete() {
  skip if running

  await lifetime.ask_then(
    () => await confirm_deletion(),
    () => navigation.delete_lizard(copy game.challenge.id),
  )
}

fn confirm_deletion() -> Bool {
  await dialog.confirm(
    "Delete {game.challenge.name}?",
    detail: "Its drawing, cards and medal will be gone for good. Links to it will still work.",
    accept: "Delete it",
    decline: "Keep it",
    is_destructive: true,
  )
}
