// The open lizard's name and target, and what can be done with it.
import icons { Icon }
import widgets/dialog
import ../game
import ../navigation
import ../workshop
import ./help { Hint }
import ./share { Share }

pub view Story() {
  <div class="story">
    <h2>{game.challenge.name}</h2>
    <span class="par muted">
      if game.challenge.par() is some(par) {
        "★ for {par.with_noun("card", "cards")}"
      } else {
        "Not solved yet"
      }
    </span>
    <div class="actions">
      if game.challenge.solution is some(solution) { <Hint solution={solution}/> }
      <Share/>
      if game.lizard is some(lizard) and not lizard.is_received() {
        <button class="ghost small" on.click={workshop.open()}>
          <Icon name={icons.pencil}/>"Edit"
        </button>
      }
      <CopyAndDelete/>
    </div>
    <p>{game.challenge.story}</p>
  </div>
}

pub view CopyAndDelete() {
  <button
    class="ghost small"
    data-tip="Draw your own from a copy"
    on.click={navigation.start_copy()}
  >
    <Icon name={icons.copy_plus}/>"Copy"
  </button>
  if game.lizard is not none {
    <button
      class="ghost icon small"
      aria-label="Delete"
      data-tip="Delete"
      on.click={ask_to_delete()}
    >
      <Icon name={icons.trash_2}/>
    </button>
  }
}

action ask_to_delete() {
  skip if running

  // The question is withdrawn if the lizard goes, as when another tab deletes it.
  (id, name) = (copy game.challenge.id, copy game.challenge.name)
  await race(() => await delete_if_sure(id, name), () => await until game.challenge.id != id)
}

fn delete_if_sure(id: Text, name: Text) {
  is_sure = await dialog.confirm(
    "Delete {name}?",
    detail: "Its drawing, cards and medal will be gone for good. Links to it will still work.",
    accept: "Delete it",
    decline: "Keep it",
    is_destructive: true,
  )
  if is_sure { navigation.delete_lizard(id) }
}
