// The stages of the test, and the controls that play it.
import icons { Icon }
import ../game
import ../playback
import ../rules/verdict { verdict }

pub view Stages() {
  <ol class="stages" aria-label="Stages of the test">
    <Stage index={0} name="Grow"/>
    for i, cut in playback.cuts key i {
      <Stage index={i + 1} name="Heal the {cut.name}"/>
    }
  </ol>
}

// A stage keeps its result to itself until the trial has got that far.
view Stage(index: Int, name: Str) {
  is_current = playback.frame.stage == index
  is_passed = index < playback.frame.stage or (is_current and playback.frame.outcome == :whole)
  is_failed = is_current and playback.has_failed

  <li class.passed={is_passed} class.failed={is_failed} class.current={is_current}>
    <Icon
      name={
        if is_passed {
          icons.check
        } else if is_failed {
          icons.x
        } else if index == 0 {
          icons.sprout
        } else {
          icons.scissors
        }
      }
    />
    <span>{name}</span>
  </li>
}

pub view Transport() {
  <p class="verdict" class.failed={playback.has_failed} role="status">
    if playback.has_begun {
      {verdict(playback.frame, game.challenge.silhouette, playback.cuts)}
    } else {
      "Add a card, and see what the green cell grows into."
    }
  </p>
  <div class="transport">
    <button class="primary run" on.click={playback.play_or_pause()}>
      <Icon name={if playback.mode == :playing { icons.pause } else { icons.play }}/>
      match playback.mode {
        :idle => "Run the test"
        :playing => "Pause"
        :paused => "Resume"
      }
    </button>
    <button
      class="ghost icon"
      aria-label="Step back"
      disabled={playback.position == 0}
      on.click={playback.seek(playback.position - 1)}
    >
      <Icon name={icons.chevron_left}/>
    </button>
    <input
      type="range"
      aria-label="Timeline"
      min="0"
      max={playback.last_position}
      value={playback.position}
      on.input={playback.seek(value)}
    />
    <button
      class="ghost icon"
      aria-label="Step forward"
      disabled={playback.position == playback.last_position}
      on.click={playback.seek(playback.position + 1)}
    >
      <Icon name={icons.chevron_right}/>
    </button>
    <span class="generation muted">"Generation {playback.frame.generation}"</span>
  </div>
}
