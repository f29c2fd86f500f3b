// The trial of the current cards, and which moment of it is on show.
import ./game
import ./rules/marks { marks_on }
import ./rules/trial { Frame, Trial }

pub live cuts = game.level.cuts()
live trial = Trial(game.cards, game.level.silhouette, @cuts)
pub live frames = @trial.frames()

// The test starts from the first cell when it's idle, and from where it is when it's paused.
pub type Mode = idle | playing | paused

// After an edit the playhead goes to the end of a stage, so the dish shows at once what the new
// cards lead to.
type Playhead = at(Int) | end_of(stage: Int)

var playhead = Playhead.end_of(0)
pub var mode = Mode.idle
pub live last_position: Int = @frames.size - 1

pub live position: Int = match @playhead {
  :at(index) => min(index, @last_position)
  :end_of(stage) => @frames.count(frame => frame.stage <= stage) - 1
}

pub live frame = @frames[@position]
pub live has_failed = @frame.outcome is some(outcome) and outcome != :whole
pub live is_won = @trial.is_passed and @position == @last_position
pub live marks = marks_on(game.cards, game.level.silhouette, @frame)

task play {
  run while @mode == :playing

  while @position < @last_position {
    await sleep(time_on(@frame))
    @playhead = :at(@position + 1)
  }

  @mode = :idle
}

// A whole body is held for long enough to see it keep still, and a long stage hurries along.
fn time_on(frame: Frame) -> Duration {
  if frame.outcome == :whole { return 1400ms }
  if frame.generation == 0 { return 900ms }
  if frame.generation < 12 { 450ms } else { 120ms }
}

pub fn play_or_pause() {
  if @mode == :idle { @playhead = :at(0) }
  @mode = if @mode == :playing { :paused } else { :playing }
}

pub fn pause() {
  if @mode == :playing { @mode = :paused }
}

pub fn seek(index: Int) {
  @playhead = :at(index.clamp(0, @last_position))
  @mode = if @position == @last_position { :idle } else { :paused }
}

pub fn show_end_of(stage: Int) {
  @playhead = :end_of(stage)
  @mode = :idle
}
