// The trial of the current cards, and which moment of it is on show.
import ./desk
import ./game
import ./work
import ./rules/dish { Square }
import ./rules/film { Film, Frame }
import ./rules/idle { Idle, find_idle }
import ./rules/snip { snip_at }
import ./rules/marks { Mark, marks_on }
import ./rules/trial { Cut, Trial }

// Only the level's own cuts decide a win. The player may then add one more, just to see.
pub live level_film = Film(Trial(desk.cards, game.challenge.silhouette, game.challenge.cuts))
var own_cut: Cut? = none

pub live cuts = if @own_cut is some(cut) {
  game.challenge.cuts + [cut]
} else {
  game.challenge.cuts
}

pub live film = if @own_cut is none {
  @level_film
} else {
  Film(Trial(desk.cards, game.challenge.silhouette, @cuts))
}

// The proofs stop at the page's vars, so this is checked after every event of every page test.
tested claim @film.trial.cards == desk.cards
  and @film.trial.silhouette == game.challenge.silhouette
  and @film.trial.cuts == @cuts
  and @film.frames[..@level_film.frames.size] == @level_film.frames

// The test starts from the first cell when it's idle, and from where it is when it's paused.
pub type Mode = idle | playing | paused

// After an edit the playhead goes to the end of a stage, so the dish shows at once what the new
// cards lead to.
type Playhead = at(Int) | end_of(stage: Int)

var playhead = Playhead.end_of(0)
pub var mode = Mode.idle
pub live last_position: Int = @film.frames.size - 1

pub live position: Int = match @playhead {
  :at(index) => min(index, @last_position)
  :end_of(stage) => @film.end_of(stage)
}

pub live frame = @film.frames[@position]
pub live is_won = @level_film.is_won_at(@position)
pub live idle_cards = if @is_won { find_idle(desk.stack, @level_film.trial) } else { Idle {} }

// A player who has no cards yet has got nothing wrong.
pub live has_begun = not desk.cards.is_empty()
pub live has_failed = @has_begun and @frame.outcome is some(outcome) and outcome != :whole

pub live marks: List<(Square, Mark)> = if @has_begun {
  marks_on(desk.cards, game.challenge.silhouette, @frame)
} else {
  []
}

var wants_scissors = false
pub live has_scissors = @wants_scissors and @is_won

task play {
  run while @mode == :playing
  restart on @own_cut

  while @position < @last_position {
    await sleep(time_on(@frame))
    @playhead = :at(@position + 1)
  }

  @mode = :idle
}

task record_win {
  run while @is_won
  restart on desk.cards

  work.save(:won(@level_film.trial))
}

// A whole body is held for long enough to see it keep still, and a long stage hurries along.
fn time_on(frame: Frame) -> Duration {
  if frame.outcome == :whole { return 1400ms }
  if frame.generation == 0 { return 900ms }
  if frame.generation < 12 { 450ms } else { 120ms }
}

pub fn play_or_pause() {
  if @mode == :idle {
    forget_own_cut()
    @playhead = :at(0)
  }

  @mode = if @mode == :playing { :paused } else { :playing }
}

pub fn pause() {
  if @mode == :playing { @mode = :paused }
}

pub fn seek(index: Int) {
  @playhead = :at(index.clamp(0, @last_position))
  @mode = if @position == @last_position { :idle } else { :paused }
}

pub fn show_end_of(stage: Int) {
  forget_own_cut()
  @playhead = :end_of(stage)
  @mode = :idle
}

pub fn toggle_scissors() { @wants_scissors = not @wants_scissors }

// A marked square is left for the inspector, as is any outside the shape.
pub fn can_snip(square: Square) -> Bool {
  @has_scissors
    and game.challenge.silhouette.parts.has(square)
    and @marks.all(((marked, _)) => marked != square)
}

// Each snip starts from the body that passed the trial, whatever the last one did to it.
pub fn snip(square: Square) {
  if not can_snip(square) { return }
  @own_cut = snip_at(game.challenge.silhouette, square) else panic("the square is in the shape")
  @playhead = :at(@level_film.frames.size)
  @mode = :playing
}

fn forget_own_cut() {
  @own_cut = none
  @wants_scissors = false
}
