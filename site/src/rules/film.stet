// A film lays a trial out a moment at a time, for the page to show.
import ./dish { Dish, Square }
import ./growth { next_generation }
import ./stage { Outcome, Stage, is_whole }
import ./trial { Trial, wounded }

// One moment of a trial. Generations are counted from the start of their stage.
pub data Frame { dish: Dish, stage: Int, generation: Int, outcome: Outcome? }

pub fn Frame.is_fresh_wound(self) -> Bool { @stage > 0 and @generation == 0 }

// The frame shows the generation that it names. Only the last frame of each stage has its outcome.
spec fn is_frame_of(stages: [Stage], frame: Frame) -> Bool {
  stage = stages.get(frame.stage) else return false
  is_last = frame.generation == stage.generations.size - 1
  stage.generations.get(frame.generation) == frame.dish
    and frame.outcome == if is_last { some(stage.outcome) } else { none }
}

// The stage and the generation that come after a frame's.
spec fn moment_after(frame: Frame) -> (Int, Int) {
  if frame.outcome is none { (frame.stage, frame.generation + 1) } else { (frame.stage + 1, 0) }
}

// The frames are every generation of every stage, once each and in order.
pub type Film { pub readonly trial: Trial, pub readonly frames: List<Frame> }
  claim @frames.size > 0 and @frames[0].stage == 0 and @frames[0].generation == 0
  claim every frame in @frames { is_frame_of(@trial.stages, frame) }
  claim every i in 1..@frames.size {
    (@frames[i].stage, @frames[i].generation) == moment_after(@frames[i - 1])
  }
  claim @frames.last() is some(last)
    and last.stage == @trial.stages.size - 1
    and last.outcome is not none

pub fn Film.new(take trial: Trial) -> Film {
  claim result.trial == old trial

  var frames = List<Frame>()
  for index, stage in trial.stages {
    for generation, dish in stage.generations {
      invariant if frames.last() is some(last) {
        moment_after(last)
          == if generation < stage.generations.size { (index, generation) } else { (index + 1, 0) }
      } else {
        index == 0 and generation == 0
      }

      is_last = generation == stage.generations.size - 1
      outcome = if is_last { some(stage.outcome) } else { none }
      frames.push(Frame { dish, stage: index, generation, outcome })
    }
  }

  Film { trial, frames }
}

// Nothing happens between two frames but one generation of the trial's cards, or its next cut.
pub proof fn one_step_apart(film: Film, position: Size) {
  require 1 <= position < film.frames.size

  spec frame = film.frames[position]
  spec before = film.frames[position - 1].dish
  claim if frame.generation == 0 {
    film.trial.cuts.get(frame.stage - 1) is some(cut) and frame.dish == wounded(before, cut)
  } else {
    frame.dish == next_generation(film.trial.cards, before)
  }
}

pub proof fn dish_keeps_its_squares(film: Film, position: Size, square: Square) {
  require position < film.frames.size
  claim film.frames[position].dish.has(square) == film.frames[0].dish.has(square)

  if position > 0 {
    one_step_apart(film, position)
    dish_keeps_its_squares(film, position - 1, square)
  }
}

// The position of a stage's last frame, or of the film's if the trial never got that far.
pub fn Film.end_of(self, stage: Size) -> Int {
  claim @frames.get(result) is some(frame)
    and frame.stage == min(stage, @trial.stages.size - 1)
    and frame.outcome is not none

  (@frames.find_where(frame => frame.stage > stage) else @frames.size) - 1
}

// A win comes with the frame that shows the last wound healed. It lasts beyond the end of the film,
// where a player's own cut is shown.
pub fn Film.is_won_at(self, position: Size) -> Bool {
  spec latest = @frames[min(position, @frames.size - 1)]
  claim result
    == (latest.stage == @trial.cuts.size and is_whole(@trial.cards, @trial.silhouette, latest.dish))
  claim if result { @trial.is_passed() }

  @trial.is_passed() and position >= @frames.size - 1
}
