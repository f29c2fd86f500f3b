// A lizard's name, limits and cuts.
import icons { Icon }
import ../game
import ../rules/design { is_name, longest_name, most_cards, most_cuts }
import ../rules/dish { Color }
import ../rules/level { Injury }
import ../workshop
import ./buttons { RemoveButton }
import ./tiles { Swatch }

pub view DesignForm() {
  <section class="design-form" aria-label="Name, limits and cuts">
    <Name/>
    <Limits/>
    <Cuts/>
  </section>
}

// What isn't a name stays in the field, and is never saved.
view Name() {
  var refused: Text? = none
  var earlier = game.design.name

  <label>
    "Name"
    <input
      autocomplete="off"
      aria-invalid={@refused is not none}
      value={@refused else game.design.name}
      on.focus={@earlier = game.design.name}
      on.input={
        @refused = if is_name(value) { none } else { some(value) }
        workshop.rename(if is_name(value) { value } else { @earlier })
      }
    />
  </label>
  if @refused is not none {
    <p class="danger" role="alert">
      "A name has 1 to {longest_name} characters, so it's still called {game.design.name}."
    </p>
  }
}

view Limits() {
  allowance = game.design.allowance

  <fieldset>
    <legend>"Limits"</legend>
    <div class="choices">
      <select
        aria-label="Card limit"
        value={allowance.cards}
        on.change={workshop.change(design => design.allowance.cards = value)}
      >
        for count in 1..=most_cards {
          <option value={count}>{count.with_noun("card", "cards")}</option>
        }
      </select>
      <label>
        <input
          type="checkbox"
          checked={allowance.has_mirror}
          on.change={workshop.change(design => design.allowance.has_mirror = checked)}
        />
        "Cards may be mirrored"
      </label>
    </div>
    <div class="choices">
      for color in Color.all {
        <label>
          <input
            type="checkbox"
            checked={allowance.colors.has(color)}
            disabled={color == :green}
            on.change={workshop.change(design => design.allow(color, checked))}
          />
          <Swatch shows={:colored(color)}/>
          {color.name}
        </label>
      }
    </div>
  </fieldset>
}

view Cuts() {
  injuries = game.design.injuries

  <fieldset tabindex="-1">
    <legend>"Cuts, in order"</legend>
    for i, injury in injuries key i {
      <div class="cut">
        <b>{i + 1}</b>
        <select
          aria-label="Cut {i + 1}"
          value={injury}
          on.change={workshop.change(design => design.injuries[i] = value)}
        >
          for choice in Injury.all { <option value={choice.name}>{choice.label}</option> }
        </select>
        <RemoveButton
          class="ghost icon small"
          aria-label="Remove cut {i + 1}"
          disabled={injuries.size == 1}
          on.remove={workshop.change(design => _ = design.injuries.remove(i))}
        >
          <Icon name={icons.trash_2}/>
        </RemoveButton>
      </div>
    }
    if injuries.size < most_cuts {
      <button class="small" on.click={workshop.change(design => design.injuries.push(:tail))}>
        <Icon name={icons.plus}/>"Add a cut"
      </button>
    }
  </fieldset>
}
