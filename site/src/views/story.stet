// The open lizard's name and target, and what can be done with it.
import icons { Icon }
import ../game
import ../workshop
import ./help { Hint }

pub view Story() {
  <div class="story">
    <h2>{game.level.name}</h2>
    <span class="par muted">
      if game.level.has_solution() {
        "★ for {game.level.par().with_noun("card", "cards")}"
      } else {
        "Not solved yet"
      }
    </span>
    <div class="actions">
      if game.level.has_solution() { <Hint/> }
      if game.lizard is not none {
        <button class="ghost small" on.click={workshop.enter()}>
          <Icon name={icons.pencil}/>"Edit"
        </button>
      }
    </div>
    <p>{game.level.story}</p>
  </div>
}
