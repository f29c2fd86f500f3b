// One card, with every part of it open to editing.
import icons { Icon }
import ../rules/card { Action, Card, Daughters, Wanted }
import ../rules/dish { Color, Direction }
import ../rules/level { Allowance }
import ./tiles { Choice, Neighborhood, Swatch, Tile, color_choices }

table Verb | label: Str {
  divide   | "Divide"
  become   | "Recolor"
  die      | "Die"
}

const open_choices: List<Choice> = [
  Choice { shows: :anything, words: "Doesn't matter" },
  Choice { shows: :empty, words: "Empty" },
  Choice { shows: :alive, words: "Any cell" },
]

const no_daughter: List<Choice> = [Choice { shows: :anything, words: "No daughter" }]

pub view CardEditor(card: Card, number: Int, allowance: Allowance, on.rewrite: Card, on.remove) {
  <div class="editor">
    <figure class="when">
      <figcaption>"When"</figcaption>
      <When
        card={card}
        name="Card {number}"
        colors={allowance.colors}
        on.rewrite={on.rewrite(value)}
      />
    </figure>
    <Icon name={icons.arrow_right}/>
    <figure class="then">
      <figcaption>"Then"</figcaption>
      <Then
        card={card}
        name="Card {number}"
        colors={allowance.colors}
        on.rewrite={on.rewrite(value)}
      />
    </figure>
    <div class="settings">
      <select
        aria-label="Card {number}: action"
        value={verb_of(card.action)}
        on.change={on.rewrite(Card {
          ..card,
          action: first_action(value, card.color, allowance.colors),
        })}
      >
        for verb in Verb.all { <option value={verb.name}>{verb.label}</option> }
      </select>
      if allowance.has_mirror {
        <button
          class="small mirror"
          aria-label="Mirror card {number}"
          data-tip="Also apply this card upside down"
          aria-pressed={card.is_mirrored}
          on.click={on.rewrite(Card { ..card, is_mirrored: not card.is_mirrored })}
        >
          "Mirror"
        </button>
      }
      <button class="ghost icon small end" aria-label="Remove card {number}" on.click={on.remove()}>
        <Icon name={icons.trash_2}/>
      </button>
    </div>
  </div>
}

view When(card: Card, name: Str, colors: [Color], on.rewrite: Card) {
  choices = open_choices + color_choices(colors, "cell")

  <Neighborhood>
    view middle() {
      <Tile
        name="{name}: color"
        shows={:colored(card.color)}
        choices={color_choices(colors, "cell")}
        on.pick={if value is :colored(color) { on.rewrite(Card { ..card, color }) }}
      />
    }
    view neighbor(direction) {
      <Tile
        name="{name}: {direction.label} neighbor"
        shows={card.picture[Int(direction)]}
        choices={choices}
        on.pick={on.rewrite(with_neighbor(card, direction, value))}
      />
    }
  </Neighborhood>
}

view Then(card: Card, name: Str, colors: [Color], on.rewrite: Card) {
  choices = no_daughter + color_choices(colors, "daughter")

  match card.action {
    :divide(daughters) => <Neighborhood>
      view middle() { <Swatch shows={:colored(card.color)}/> }
      view neighbor(direction) {
        <Tile
          name="{name}: {direction.label} daughter"
          shows={if daughters[Int(direction)] is some(color) { :colored(color) } else { :anything }}
          choices={choices}
          on.pick={on.rewrite(Card { ..card, action: with_daughter(daughters, direction, value) })}
        />
      }
    </Neighborhood>
    :become(other) => <div class="alone">
      <Neighborhood>
        view middle() {
          <Tile
            name="{name}: new color"
            shows={:colored(other)}
            choices={color_choices(colors, "cell")}
            on.pick={
              if value is :colored(color) { on.rewrite(Card { ..card, action: :become(color) }) }
            }
          />
        }
      </Neighborhood>
    </div>
    :die => <div class="alone">
      <Neighborhood>
        view middle() { <Icon name={icons.skull}/> }
      </Neighborhood>
    </div>
  }
}

table verb_of(action: Action) -> Verb {
  :divide(_) => :divide
  :become(_) => :become
  :die       => :die
}

fn first_action(verb: Verb, own_color: Color, colors: [Color]) -> Action {
  match verb {
    :divide => :divide([none; 8])
    :become => :become(colors.first_where(color => color != own_color) else own_color)
    :die => :die
  }
}

fn with_neighbor(take card: Card, direction: Direction, wanted: Wanted) -> Card {
  card.picture[Int(direction)] = wanted
  card
}

fn with_daughter(take daughters: Daughters, direction: Direction, picked: Wanted) -> Action {
  daughters[Int(direction)] = if picked is :colored(color) { color } else { none }
  :divide(daughters)
}
