import widgets/toasts
import ./board/arrivals { Arrivals }
import ./board/drag { CarriedShip }
import ./board/hand
import ./board/lanes { Lanes }
import ./ledger/advice { Advice }
import ./ledger/totals { Totals }

view Page() {
  <div class="page" on.keydown.escape={hand.let_go()}>
    <header class="masthead"><h1>"Lockages " <em>"&"</em> " Lake Water"</h1></header>
    <main>
      <div class="board">
        <Arrivals/>
        <Lanes/>
        <aside class="ledger"><Totals/><Advice/></aside>
      </div>
    </main>
    <CarriedShip/>
    <toasts.ToastList/>
  </div>
}
