// What's shown once every wound has healed.
import icons { Icon }
import ../desk
import ../game
import ../navigation
import ../playback
import ../rules/levels { levels }
import ./buttons { RemoveButton }

pub view Triumph() {
  used = desk.cards.size

  // A made lizard's first win is about to become its target.
  par = game.challenge.par() else used
  spare = playback.idle_cards.spare.size
  following = levels.find_where(level => level.id == game.challenge.id).map(place => place + 1)

  <div class="triumph">
    <div role="status">
      <header>
        <h3>"It regrows!"</h3>
        if spare > 0 {
          <RemoveButton class="small clear" on.remove={desk.remove_idle_cards()}>
            "Remove {spare.with_noun("idle card", "idle cards")}"
          </RemoveButton>
        }
      </header>
      <p>
        if not playback.has_scissors {
          "It passed the test with {used.with_noun("card", "cards")}. "
        }
        if playback.has_scissors {
          "Click anywhere on the lizard to cut it there. This is just for fun."
        } else if used > par {
          "Do it with {par} for a star."
        } else if used == par {
          "That earns a star."
        } else if game.lizard is not none {
          "That earns a star, and beats its maker's solution."
        } else {
          "That earns a star, and beats our own solution."
        }
      </p>
    </div>
    <button on.click={playback.toggle_scissors()}>
      <Icon name={icons.scissors}/>
      if playback.has_scissors { "Put the scissors down" } else { "Take the scissors" }
    </button>
    if following is some(place) and levels.get(place) is some(next) {
      <button class="primary" on.click={navigation.open_level(next.id)}>
        "Next: {next.name}"
        <Icon name={icons.arrow_right}/>
      </button>
    } else if following is not none {
      <button class="primary" on.click={navigation.start_blank()}>
        <Icon name={icons.paintbrush}/>"Draw your own"
      </button>
    }
  </div>
}
