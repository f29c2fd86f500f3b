import widgets/tabs
import ./views/inspector { Inspector }
import ./views/transport { Stages, Transport }
import ./views/stack_panel { StackPanel }
import ./game
import ./views/dish_canvas { DishCanvas }
import ./views/level_picker { LevelPicker }

view Page() {
  <div class="game dark">
    <header class="masthead">
      <h1>"The Lizard " <em>"That Regrows"</em></h1>
      <LevelPicker/>
    </header>
    <main>
      <tabs.Panel id="levels" class="puzzle">
        <hgroup class="story">
          <h2>{game.level.name}</h2>
          <p>{game.level.story}</p>
        </hgroup>
        <section class="bench" aria-label="Bench">
          <Stages/>
          <DishCanvas/>
          <Transport/>
        </section>
        <Inspector/>
        <StackPanel/>
      </tabs.Panel>
    </main>
  </div>
}
