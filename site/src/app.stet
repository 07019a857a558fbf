import ./game
import ./views/briefing { Briefing }
import ./views/stage { Stage }
import ./views/work { Work }

view Page() {
  <div class="page dark">
    <header><h1>"A Century of Copper"</h1></header>
    <main>
      <Stage/>
      <aside>
        match game.phase {
          :briefing | :unveiled => <Briefing/>
          :working => <Work/>
        }
      </aside>
    </main>
  </div>
}
