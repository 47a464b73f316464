import widgets/dialog
import widgets/shortcuts
import widgets/tabs
import widgets/toasts
import widgets/tooltips
import ./board/arrivals { Arrivals }
import ./board/carried_ships { CarriedShips }
import ./board/lanes { Lanes }
import ./briefing { Briefing }
import ./costs/advice { Advice }
import ./costs/totals { Totals }
import ./day_editor { RefusedFigures }
import ./desk
import ./keys
import ./losses { Losses }
import ./masthead { Masthead, SeasonDays }
import ./replay/lock_picture { LockPicture }
import ./replay/timeline { Timeline }
import ./review/best_plans { BestPlans }
import ./review/ship_log { ShipLog }
import ./rules/canal { Lane }
import ./season/ledger { SeasonLedger }

// Undo doesn't outlast a reload, so a day of one's own is only replaced if it's blank, or by
// consent.
claim before desk.replace_own_day(_) {
  desk.is_own_day_blank returned true or dialog.confirm returned true
}

view Page() {
  var listener = shortcuts.Listener()

  <div
    class="page"
    on.keydown={if @listener.press(event, keys.commands) is some(shortcut) { keys.run(shortcut) }}
  >
    <Masthead/>
    <main>
      <tabs.Panel id="days" class="day">
        if desk.is_in_season {
          <SeasonDays/>
          <tabs.Panel id="season-days" class="day"><OpenDay/></tabs.Panel>
        } else {
          <OpenDay/>
        }
      </tabs.Panel>
    </main>
    <CarriedShips/>
    <dialog.ConfirmDialog/>
    <toasts.ToastList/>
    <tooltips.Tooltips/>
  </div>
}

view OpenDay() {
  <Briefing/>
  <Losses/>
  <RefusedFigures/>
  <section class="replay" aria-label="The day at the lock">
    <div class="pictures" style.--dryness="{min(100, Int(desk.lesson) * 25)}%">
      for lane in Lane.all { <LockPicture lane={lane}/> }
    </div>
    <Timeline/>
  </section>
  <div class="board">
    <Arrivals/>
    <Lanes/>
    <aside class="costs"><Totals/><Advice/></aside>
  </div>
  if desk.is_in_season { <SeasonLedger/> }
  <div class="review"><ShipLog/><BestPlans/></div>
}
