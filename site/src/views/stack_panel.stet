// The stack of cards, in the order that cells read them.
import icons { Icon }
import extra/sortable { Sortable }
import widgets/menus
import ../desk
import ../game
import ../inspection
import ../lifetime { PerLizard }
import ../playback
import ../rules/stack { Entry }
import ../work
import ./buttons { UndoAndRedo }
import ./card_editor { CardEditor }
import ./tiles { Swatch }

pub view StackPanel() {
  <section class="stack-panel" aria-label="Rule cards">
    <header>
      <h2>"Rule cards"</h2>
      <span class="count muted">"{desk.cards.size} of {game.challenge.allowance.cards}"</span>
      <PerLizard><EarlierStacks/></PerLizard>
      <UndoAndRedo
        can_undo={desk.history.can_undo()}
        can_redo={desk.history.can_redo()}
        on.undo={desk.undo_change()}
        on.redo={desk.redo_change()}
      />
      <button
        class="ghost icon"
        aria-label="Start over"
        data-tip="Start over"
        disabled={desk.cards == game.challenge.given}
        on.click={desk.replace_cards(game.challenge.given)}
      >
        <Icon name={icons.eraser}/>
      </button>
    </header>
    <Priority/>
    <div class="cards" id="cards" tabindex="-1">
      <Sortable
        key={desk.setups}
        items={desk.stack.entries}
        id={entry => entry.id}
        name={entry => "{entry.card.color.name} card"}
        label="Cards"
        by_handle_only
        on.move={desk.move_card(value.id, value.to.index)}
      >
        view row(entry) { <Row entry={entry}/> }
      </Sortable>
      if desk.cards.is_empty() {
        <p class="empty">"With no cards, the green cell just sits there."</p>
      }
    </div>
    <button class="add" disabled={desk.stack.is_full()} on.click={desk.add_card()}>
      if desk.stack.is_full() {
        "The stack is full"
      } else {
        <Icon name={icons.plus}/> "Add a card"
      }
    </button>
  </section>
}

view EarlierStacks() {
  stacks = work.earlier_stacks

  if stacks.is_empty() { return }

  <menus.Menu class="ghost icon" aria-label="Earlier stacks" data-tip="Earlier stacks">
    view label() { <Icon name={icons.archive_restore}/> }
    for i, cards in stacks key i {
      is_allowed = game.challenge.allowance.permits_all(cards)
      size = cards.size.with_noun("card", "cards")
      <menus.MenuItem disabled={not is_allowed} on.click={desk.replace_cards(cards)}>
        if is_allowed {
          "Bring back stack {i + 1} ({size})"
        } else {
          "Stack {i + 1} ({size}) isn't allowed now"
        }
      </menus.MenuItem>
    }
  </menus.Menu>
}

view Priority() {
  <p class="priority">
    "A cell obeys its first matching card. If births compete, the card nearer the top wins"
    if game.challenge.allowance.colors.size > 1 {
      ", and then "
      for i, color in game.challenge.allowance.colors key color {
        if i > 0 { " over " }
        <span role="img" aria-label={color.name}><Swatch shows={:colored(color)}/></span>
      }
    } else {
      "."
    }
  </p>
}

view Row(entry: Entry) {
  position = desk.stack.position_of(entry.id) else return

  is_blamed = inspection.events.any(event => event.cause.cards().has(position))
  is_clue = inspection.gap is some(gap) and gap.names(position)

  <div class="rule" class.blamed={is_blamed} class.clue={is_clue} id="card-{position}">
    if is_clue {
      <span class="blame">"Explains the gap"</span>
    } else if is_blamed {
      <span class="blame">"Led to this square"</span>
    } else if playback.idle_cards.spare.has(entry.id) {
      <span class="idle">"Idle"</span>
    } else if playback.idle_cards.all.has(entry.id) {
      <span class="idle needed">"Idle, but needed"</span>
    }
    <b class="rank">{position + 1}</b>
    <CardEditor
      card={entry.card}
      number={position + 1}
      allowance={game.challenge.allowance}
      on.rewrite={desk.rewrite_card(entry.id, value)}
      on.remove={desk.remove_card(entry.id)}
    />
  </div>
}
