import ./game
import ./keys
import ./views/briefing { Briefing }
import ./views/stage { Stage }
import ./views/work { Work }

view Page() {
  <div class="page dark" on.keydown={keys.press(event)} on.keyup={keys.release(event)}>
    <header><h1>"A Century of Copper"</h1></header>
    <main>
      <Stage/>
      <aside>
        match game.phase {
          :briefing | :unveiled => <Briefing/>
          :working => <Work/>
        }
      </aside>
    </main>
  </div>
}
