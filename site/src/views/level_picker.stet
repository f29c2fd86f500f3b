import widgets/tabs
import ../game
import ../rules/levels { levels }
import ../rules/silhouette { Silhouette }

const positions = List.filled_by(levels.size, index => Int(index))

pub view LevelPicker() {
  <tabs.Tabs
    id="levels"
    class="levels"
    aria-label="Lizards"
    items={positions}
    selected={game.level_index}
    on.select={game.open_level(value)}
  >
    view label(index) {
      medal = game.progress.medal(levels[index])
      <Thumbnail silhouette={levels[index].silhouette}/>
      <span>{levels[index].name}</span>
      if medal != :unsolved {
        <span class="medal" role="img" aria-label={medal.name}>
          if medal == :starred { "★" } else { "✓" }
        </span>
      }
    }
  </tabs.Tabs>
}

view Thumbnail(silhouette: Silhouette) {
  rows = silhouette.start.rows

  <svg
    class="thumbnail"
    viewBox="0 0.3 {rows[0].size - 1} {F64(rows.size) - 1.6}"
    aria-hidden="true"
  >
    for i, square in silhouette.parts.keys() key i {
      <circle cx={square.x} cy={square.y} r="0.62"/>
    }
  </svg>
}
