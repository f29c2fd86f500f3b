// Where a lizard is drawn, in place of the bench and the cards.
import icons { Icon }
import ../game
import ../workshop
import ./buttons { UndoAndRedo }
import ./design_form { DesignForm }
import ./grid { Brushes, Grid }
import ./preview { Preview }
import ./story { CopyAndDelete }

pub view DrawingBoard() {
  problems = game.design.problems()

  <div class="story">
    <h2>{game.design.name}</h2>
    <div class="actions">
      <UndoAndRedo
        is_small
        can_undo={workshop.history.can_undo()}
        can_redo={workshop.history.can_redo()}
        on.undo={workshop.undo_change()}
        on.redo={workshop.redo_change()}
      />
      <CopyAndDelete/>
      <button class="primary small" disabled={not problems.is_empty()} on.click={workshop.play()}>
        <Icon name={icons.play}/>"Play it"
      </button>
    </div>
  </div>
  <section class="easel" aria-label="Drawing">
    <Brushes/>
    <Grid/>
  </section>
  <section class="outcome" aria-label="How it stands">
    <Preview/>
    <div class="standing" aria-live="polite">
      if problems.is_empty() {
        <h3 class="ready">"It's ready to play."</h3>
      } else {
        <h3>"It's a draft, so it can't be played or shared yet."</h3>
        <ul class="problems">
          for problem in problems key problem { <li>{problem.words()}</li> }
        </ul>
      }
      if workshop.lapsed_win is not none {
        <p class="risk">
          "Your solution no longer wins it. If you leave it like this, the medal goes, and that "
          "stack moves to Earlier stacks."
        </p>
      }
    </div>
  </section>
  <DesignForm/>
}
