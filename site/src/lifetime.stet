// Nothing that's about a lizard may outlast it. Another tab can delete the open one at any moment,
// and the page then turns to the hatchling. Whatever was still open would show that, or act on it.
import ./game

// Goes around any view that keeps a dialog, a menu or a field's text for the open lizard. It isn't
// put around the whole page, since the bench and the cards would then lose the focus.
pub view PerLizard(children: view()) {
  <Afresh key={game.challenge.id}>children()</Afresh>
}

view Afresh(children: view()) { children() }

// Asks something about the open lizard, and acts on a yes only if that lizard is still open. The
// question is withdrawn if it goes meanwhile. A tab that missed the deletion may only find out by
// saving, which asking can do, so that's checked again after the answer.
pub fn ask_then(ask: fn() -> Bool, act: fn()) {
  id = copy game.challenge.id
  await race(
    () => if await ask() and game.challenge.id == id { act() },
    () => await until game.challenge.id != id,
  )
}
