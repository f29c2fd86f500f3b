// Tells the story of the square that was clicked.
import icons { Icon }
import ../desk
import ../inspection
import ../playback
import ../rules/dish { Square }
import ../rules/explanation { cause_words, explanation, heading, outlook_words }
import ../rules/lineage { Event }
import ../rules/outlook { outlook }
import ./triumph { Triumph }
import ./tiles { Swatch }

pub view Inspector() {
  <section class="inspector" aria-label="Inspector" tabindex="-1">
    if inspection.selected is some(square) {
      <Report square={square}/>
    } else if playback.is_won {
      <Triumph/>
    } else {
      <p class="invitation muted">
        <Icon name={icons.microscope}/>
        "Click any square, right or wrong, to see the cards that produced it."
      </p>
    }
  </section>
}

view Report(square: Square) {
  color = playback.frame.dish.at(square)
  mark = playback.marks.first_where(((marked, _)) => marked == square).map(((_, found)) => found)
  prospect = outlook(desk.cards, playback.frame.dish, square)
  paragraphs = inspection.gap.map(gap => explanation(gap, desk.cards, square)) else []
  is_needless = inspection.gap is some(gap) and prospect.is_needless_beside(gap)

  <header>
    <div class="summary" aria-live="polite">
      if color is some(shown) { <Swatch shows={:colored(shown)}/> }
      <h3>{heading(mark, color)}</h3>
      if not is_needless { <p class="outlook muted">{outlook_words(prospect)}</p> }
      for i, paragraph in paragraphs key i { <p class="explanation">{paragraph}</p> }
    </div>
    if playback.can_snip(square) {
      <button class="primary small" on.click={inspection.snip(square)}>"Cut here (Enter)"</button>
    }
    if color is not none {
      <button class="small" disabled={desk.stack.is_full()} on.click={desk.add_card_for(square)}>
        "Make a card from it"
      </button>
    }
    <button
      class="ghost icon small"
      aria-label="Close the inspector"
      on.click={inspection.deselect()}
    >
      <Icon name={icons.x}/>
    </button>
  </header>
  if inspection.events.is_empty() {
    <p class="muted">"Nothing has been born here."</p>
  } else {
    <ol class="events" aria-label="Its history and its ancestors', latest first">
      for happening in inspection.events {
        <Happening happening={happening} is_own={happening.square == square}/>
      }
    </ol>
  }
}

view Happening(happening: Event, is_own: Bool) {
  frame = playback.film.frames.get(happening.position) else return

  <li>
    <button class="plain" on.click={playback.seek(happening.position)}>
      <small>
        if is_own { "Here" } else { "Ancestor" }
        if frame.stage > 0 { " · cut {frame.stage}" }
        " · generation {frame.generation}"
      </small>
      <span>{cause_words(happening.cause)}</span>
    </button>
  </li>
}
