import widgets/shortcuts { Command }
import widgets/tabs
import widgets/toasts
import widgets/tooltips
import ./board/arrivals { Arrivals }
import ./board/drag { CarriedShip }
import ./board/hand
import ./board/lanes { Lanes }
import ./desk
import ./ledger/advice { Advice }
import ./ledger/totals { Totals }
import ./masthead { Briefing, Masthead }
import ./replay/lock_picture { LockPicture }
import ./replay/timeline { Timeline }
import ./review/best_plans { BestPlans }
import ./review/ship_log { ShipLog }
import ./rules/canal { Lane }

type Shortcut = undo | redo | let_go

const commands: List<Command<Shortcut>> = [
  Command { id: :undo, label: "Undo", keys: "mod+z" },
  Command { id: :redo, label: "Redo", keys: "mod+shift+z" },
  Command { id: :let_go, label: "Let go of a ship", keys: "escape" },
]

fn run(shortcut: Shortcut) {
  match shortcut {
    :undo => desk.step_back()
    :redo => desk.step_forward()
    :let_go => hand.let_go()
  }
}

view Page() {
  var listener = shortcuts.Listener()

  <div
    class="page"
    on.keydown={if @listener.press(event, commands) is some(shortcut) { run(shortcut) }}
  >
    <Masthead/>
    <main>
      <tabs.Panel id="days" class="day">
        <Briefing/>
        <section class="replay" aria-label="The day at the lock">
          <div class="pictures" style.--dryness="{min(100, Int(desk.lesson) * 25)}%">
            for lane in Lane.all { <LockPicture lane={lane}/> }
          </div>
          <Timeline/>
        </section>
        <div class="board">
          <Arrivals/>
          <Lanes/>
          <aside class="ledger"><Totals/><Advice/></aside>
        </div>
        <div class="review"><ShipLog/><BestPlans/></div>
      </tabs.Panel>
    </main>
    <CarriedShip/>
    <toasts.ToastList/>
    <tooltips.Tooltips/>
  </div>
}
