import browser
import icons { Icon }
import widgets/tabs
import ../game
import ../navigation
import ../nine
import ../rules/levels { levels }
import ../rules/lizard { Lizard }
import ../rules/progress { Medal }
import ../rules/silhouette { Silhouette }
import ../shelf

live ids = levels.map(level => level.id) + shelf.lizards.keys()

// The row may be longer than the window. Only it is scrolled, so the page stays where it is.
task keep_open_level_in_view {
  restart on game.challenge.id

  loop {
    await next_draw()
    row = document.query_selector(".levels") else return
    chosen = row.query_selector("[aria-selected=true]") else return
    (frame, box) = (row.get_bounding_client_rect(), chosen.get_bounding_client_rect())
    row.scroll_left += min(box.left - frame.left, 0.0) + max(box.right - frame.right, 0.0)
    await Window.wait_for(["resize"])
  }
}

pub view LevelPicker() {
  <tabs.Tabs
    id="levels"
    class="levels"
    aria-label="Lizards"
    items={@ids}
    selected={game.challenge.id}
    on.select={navigation.open_level(value)}
  >
    view label(id) {
      if shelf.lizards.get(id) is some(lizard) {
        <OwnLabel lizard={lizard}/>
      } else if levels.first_where(level => level.id == id) is some(level) {
        <Label name={level.name} silhouette={level.silhouette} medal={nine.progress.medal(level)}/>
      }
    }
  </tabs.Tabs>
}

view OwnLabel(lizard: Lizard) {
  design = lizard.design
  (kind, icon) = if lizard.is_received() {
    ("received", icons.mail)
  } else if design.is_playable() {
    ("made", icons.paintbrush)
  } else {
    ("draft", icons.construction)
  }

  <Label name={design.name} silhouette={design.drawing.silhouette()} medal={lizard.medal()}/>
  <span class="kind" role="img" aria-label={kind}><Icon name={icon}/></span>
}

view Label(name: Str, silhouette: Silhouette, medal: Medal) {
  <Thumbnail silhouette={silhouette}/>
  <span class="name">{name}</span>
  if medal != :unsolved {
    <span class="medal" role="img" aria-label={medal.name}>
      if medal == :starred { "★" } else { "✓" }
    </span>
  }
}

view Thumbnail(silhouette: Silhouette) {
  rows = silhouette.start.rows

  <svg
    class="thumbnail"
    viewBox="0 0.3 {rows[0].size - 1} {F64(rows.size) - 1.6}"
    aria-hidden="true"
  >
    for i, square in silhouette.parts.keys() key i {
      <circle cx={square.x} cy={square.y} r="0.62"/>
    }
  </svg>
}
