import widgets/toasts
import ./board/arrivals { Arrivals }
import ./board/hand
import ./board/lanes { LaneColumn }
import ./rules/canal { Lane }

view Page() {
  <div class="page" on.keydown.escape={hand.let_go()}>
    <header class="masthead"><h1>"Lockages " <em>"&"</em> " Lake Water"</h1></header>
    <main>
      <div class="board">
        <Arrivals/>
        for lane in Lane.all { <LaneColumn lane={lane}/> }
      </div>
    </main>
    <toasts.ToastList/>
  </div>
}
