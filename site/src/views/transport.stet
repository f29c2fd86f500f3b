// The stages of the test, and the controls that play it.
import icons { Icon }
import ../game
import ../rules/verdict { verdict }

pub view Stages() {
  <ol class="stages" aria-label="Stages of the test">
    <Stage index={0} name="Grow"/>
    for i, cut in game.cuts key i {
      <Stage index={i + 1} name="Heal the {cut.name}"/>
    }
  </ol>
}

// A stage keeps its result to itself until the trial has got that far.
view Stage(index: Int, name: Str) {
  is_current = game.frame.stage == index
  is_passed = index < game.frame.stage or (is_current and game.frame.outcome == :whole)
  is_failed = is_current and game.has_failed

  <li class.passed={is_passed} class.failed={is_failed} class.current={is_current}>
    <Icon
      name={
        if is_passed {
          icons.check
        } else if is_failed {
          icons.x
        } else if index == 0 {
          icons.sprout
        } else {
          icons.scissors
        }
      }
    />
    <span>{name}</span>
  </li>
}

pub view Transport() {
  <p class="verdict" class.failed={game.has_failed} role="status">
    {verdict(game.frame, game.level.silhouette, game.cuts)}
  </p>
  <div class="transport">
    <button class="primary run" on.click={game.play_or_pause()}>
      <Icon name={if game.mode == :playing { icons.pause } else { icons.play }}/>
      match game.mode {
        :idle => "Run the test"
        :playing => "Pause"
        :paused => "Resume"
      }
    </button>
    <button
      class="ghost icon"
      aria-label="Step back"
      disabled={game.position == 0}
      on.click={game.seek(game.position - 1)}
    >
      <Icon name={icons.chevron_left}/>
    </button>
    <input
      type="range"
      aria-label="Timeline"
      min="0"
      max={game.last_position}
      value={game.position}
      on.input={game.seek(value)}
    />
    <button
      class="ghost icon"
      aria-label="Step forward"
      disabled={game.position == game.last_position}
      on.click={game.seek(game.position + 1)}
    >
      <Icon name={icons.chevron_right}/>
    </button>
    <span class="generation muted">"Generation {game.frame.generation}"</span>
  </div>
}
