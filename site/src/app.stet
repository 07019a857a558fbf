import ./game
import ./keys
import ./views/briefing { Briefing }
import ./views/lapse_bar { LapseBar }
import ./views/stage { Stage }
import ./views/work { Work }

view Page() {
  <div class="page dark" on.keydown={keys.press(event)} on.keyup={keys.release(event)}>
    <header><h1>"A Century of Copper"</h1></header>
    <main>
      <div class="theater">
        <Stage/>
        if game.phase is :briefing | :unveiled { <LapseBar/> }
      </div>
      <aside>
        match game.phase {
          :briefing | :unveiled => <Briefing/>
          :working => <Work/>
        }
      </aside>
    </main>
  </div>
}
