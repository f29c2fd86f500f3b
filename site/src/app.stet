import widgets/shortcuts
import widgets/tabs
import widgets/tooltips
import ./views/help { Hint, HowToPlay }
import ./views/inspector { Inspector }
import ./views/transport { Stages, Transport }
import ./views/stack_panel { StackPanel }
import ./game
import ./views/dish_canvas { DishCanvas }
import ./views/level_picker { LevelPicker }

type Shortcut = undo | redo

const commands = [
  shortcuts.Command { id: Shortcut.undo, label: "Undo", keys: "mod+z" },
  shortcuts.Command { id: Shortcut.redo, label: "Redo", keys: "mod+shift+z" },
]

var listener = shortcuts.Listener()

fn press(event: KeyEvent) {
  match @listener.press(event, commands) else return {
    :undo => game.undo_change()
    :redo => game.redo_change()
  }
}

view Page() {
  <div class="game dark" on.keydown={press(event)}>
    <header class="masthead">
      <h1>"The Lizard " <em>"That Regrows"</em></h1>
      <LevelPicker/>
      <HowToPlay/>
    </header>
    <main>
      <tabs.Panel id="levels" class="puzzle">
        <div class="story">
          <h2>{game.level.name}</h2>
          if game.level.has_solution() {
            <span class="par muted">"★ for {game.level.par().with_noun("card", "cards")}"</span>
            <Hint/>
          } else {
            <span class="par muted">"Not solved yet"</span>
          }
          <p>{game.level.story}</p>
        </div>
        <section class="bench" aria-label="Bench">
          <Stages/>
          <DishCanvas/>
          <Transport/>
        </section>
        <Inspector/>
        <StackPanel/>
      </tabs.Panel>
    </main>
    <tooltips.Tooltips/>
  </div>
}
