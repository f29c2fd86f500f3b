import icons { Icon }
import widgets/dialog
import widgets/shortcuts
import widgets/tabs
import widgets/tooltips
import ./views/help { HowToPlay }
import ./views/inspector { Inspector }
import ./views/transport { Stages, Transport }
import ./views/stack_panel { StackPanel }
import ./desk
import ./lifetime { PerLizard }
import ./navigation
import ./rules/lizard { Lizard }
import ./workshop
import ./views/drawing_board { DrawingBoard }
import ./views/inbox { RefusedLink }
import ./views/story { Story }
import ./views/dish_canvas { DishCanvas }
import ./views/level_picker { LevelPicker }

// No lizard is deleted without asking, and no medal is taken for good.
claim before navigation.delete_lizard(_) { dialog.confirm returned true }
claim before workshop.give_up(_) { dialog.confirm returned true }
claim never uses Lizard.give_up except [workshop.give_up]

type Shortcut = undo | redo

const commands = [
  shortcuts.Command { id: Shortcut.undo, label: "Undo", keys: "mod+z" },
  shortcuts.Command { id: Shortcut.redo, label: "Redo", keys: "mod+shift+z" },
]

var listener = shortcuts.Listener()

fn press(event: KeyEvent) {
  match @listener.press(event, commands) else return {
    :undo => if workshop.is_open { workshop.undo_change() } else { desk.undo_change() }
    :redo => if workshop.is_open { workshop.redo_change() } else { desk.redo_change() }
  }
}

view Page() {
  <div class="game dark" on.keydown={press(event)}>
    <header class="masthead">
      <h1>"The Lizard " <em>"That Regrows"</em></h1>
      <LevelPicker/>
      <div class="actions">
        <button class="small" aria-label="Draw a lizard" on.click={navigation.start_blank()}>
          <Icon name={icons.paintbrush}/><span class="wide-only">"Draw"</span>
        </button>
        <HowToPlay/>
      </div>
    </header>
    <RefusedLink/>
    <main>
      <tabs.Panel id="levels" class="puzzle">
        if workshop.is_open {
          <PerLizard><DrawingBoard/></PerLizard>
        } else {
          <PerLizard><Story/></PerLizard>
          <section class="bench" aria-label="Bench">
            <Stages/>
            <DishCanvas/>
            <Transport/>
          </section>
          <Inspector/>
          <StackPanel/>
        }
      </tabs.Panel>
    </main>
    <dialog.ConfirmDialog/>
    <tooltips.Tooltips/>
  </div>
}
