import widgets/tabs
import ../game
import ../rules/levels { levels }
import ../rules/lizard { Lizard }
import ../rules/progress { Medal }
import ../rules/silhouette { Silhouette }

live ids = levels.map(level => level.id) + game.lizards.keys()

pub view LevelPicker() {
  <tabs.Tabs
    id="levels"
    class="levels"
    aria-label="Lizards"
    items={@ids}
    selected={game.level.id}
    on.select={game.open_level(value)}
  >
    view label(id) {
      if game.lizards.get(id) is some(lizard) {
        <OwnLabel lizard={lizard}/>
      } else if levels.first_where(level => level.id == id) is some(level) {
        <Label name={level.name} silhouette={level.silhouette} medal={game.progress.medal(level)}/>
      }
    }
  </tabs.Tabs>
}

view OwnLabel(lizard: Lizard) {
  design = lizard.design

  <Label name={design.name} silhouette={design.drawing.silhouette()} medal={lizard.medal()}/>
}

view Label(name: Str, silhouette: Silhouette, medal: Medal) {
  <Thumbnail silhouette={silhouette}/>
  <span class="name">{name}</span>
  if medal != :unsolved {
    <span class="medal" role="img" aria-label={medal.name}>
      if medal == :starred { "★" } else { "✓" }
    </span>
  }
}

view Thumbnail(silhouette: Silhouette) {
  rows = silhouette.start.rows

  <svg
    class="thumbnail"
    viewBox="0 0.3 {rows[0].size - 1} {F64(rows.size) - 1.6}"
    aria-hidden="true"
  >
    for i, square in silhouette.parts.keys() key i {
      <circle cx={square.x} cy={square.y} r="0.62"/>
    }
  </svg>
}
