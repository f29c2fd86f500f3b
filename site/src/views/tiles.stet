// The squares of a card's two pictures.
import widgets/menus
import ../rules/card { Wanted }
import ../rules/dish { Color, Direction }

// One thing that a square can be set to.
pub data Choice { shows: Wanted, words: Text }

pub view Swatch(shows: Wanted) {
  match shows {
    :anything => <span class="swatch blank" aria-hidden="true"></span>
    :empty => <span class="swatch nothing"></span>
    :alive => <span class="swatch alive"></span>
    :colored(color) => <span class="swatch cell is-{color.name}"></span>
  }
}

// A cell in the middle of its eight neighbors.
pub view Neighborhood(middle: view(), neighbor: view(Direction)) {
  <div class="neighborhood">
    for direction in Direction.all {
      if direction == :right { <div class="middle">middle()</div> }
      <div>neighbor(direction)</div>
    }
  </div>
}

// A square that opens a menu of what it can show.
pub view Tile(name: Str, shows: Wanted, choices: [Choice], on.pick: Wanted) {
  chosen = choices.first_where(choice => choice.shows == shows)

  <menus.Select class="plain tile" aria-label={name} popup_label={name}>
    view label() {
      <Swatch shows={shows}/>
      <span class="sr-only">{chosen?.words else ""}</span>
    }
    for choice in choices key choice.words {
      <menus.Option selected={choice.shows == shows} on.click={on.pick(choice.shows)}>
        <Swatch shows={choice.shows}/>
        {choice.words}
      </menus.Option>
    }
  </menus.Select>
}

pub fn color_choices(colors: [Color], noun: Str) -> List<Choice> {
  colors.map(color => Choice { shows: :colored(color), words: "A {color.name} {noun}" })
}
