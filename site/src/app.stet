import router
import widgets/dialog
import widgets/toasts
import ./double_press
import ./game
import ./keys
import ./rules/link
import ./speaker { BrowserSpeaker, Speaker }
import ./views/briefing { Briefing }
import ./views/easel { Easel }
import ./views/header { Header }
import ./views/lapse_bar { LapseBar }
import ./views/stage { Stage }
import ./views/unveiling { Unveiling }
import ./views/work { Work }
import ./words

with Speaker = BrowserSpeaker {}

task open_linked_design {
  code = router.query("design") else return
  linked = link.decode(code) catch refusal {
    toasts.show(words.refused_link(refusal), kind: :error)
    return
  }

  game.take_up(linked)
}

view Page() {
  <div
    class="page dark"
    on.mount={double_press.ignore_double_presses()}
    on.keydown={keys.press(event)}
    on.keyup={keys.release(event)}
  >
    <Header/>
    <main>
      <div class="theater">
        <Stage/>
        if game.phase is :briefing | :unveiled { <LapseBar/> }
      </div>
      <aside id="side-panel">
        match game.phase {
          :briefing | :planning => <Briefing/>
          :working => <Work/>
          :unveiled => <Unveiling/>
          :designing => <Easel/>
        }
      </aside>
    </main>
    <dialog.ConfirmDialog/>
    <toasts.ToastList/>
  </div>
}
