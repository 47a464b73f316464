// The rules of the lock and the page's controls, for someone who's new to both.
import widgets/dialog
import widgets/shortcuts
import ./keys
import ./rules/canal { Lane, end_clearance, lift, sailing_minutes, side_clearance }
import ./words

pub view Help(on.close) {
  <dialog.Dialog class="help" aria-label="How it works" on.close={on.close()}>
    <header>
      <h2>"How it works"</h2>
      <button on.click={on.close()}>"Close"</button>
    </header>
    <p>
      "The lake stands {lift} m above the sea. A chamber fills from the lake and drains to the sea, "
      "so every drain spends fresh water. Give each ship a passage, and stay within the day's "
      "water and waiting."
    </p>
    <h3>"The rules"</h3>
    <ul>
      <li>
        "A ship enters only a chamber at its own level. If the chamber is at the other one, an "
        "empty fill or drain is put in for you."
      </li>
      <li>
        "Ships share a passage if they're going the same way and fit in line, {end_clearance} m from "
        "the gates and each other, and {side_clearance} m from each wall."
      </li>
      <li>
        "Each drain counts once, with or without a ship. A fill costs nothing until it's drained. "
        "An ML is a million liters."
      </li>
      <li>"Ships take {words.minutes(sailing_minutes)} to sail in, and as long to sail out."</li>
      for lane in Lane.all {
        <li>
          "The {lane.name} lane fills or drains in {words.minutes(lane.turn_minutes)}, and a drain "
          "spends {words.water(lane.water())}."
        </li>
      }
    </ul>
    <h3>"Moving ships"</h3>
    <p>
      "Drag a ship between passages, onto one to share it, or back to the arrivals. Or choose the "
      "ship and then its place, by clicking or with Tab and Enter. A passage's dotted handle moves "
      "all of it."
    </p>
    <shortcuts.Sheet commands={keys.commands}/>
  </dialog.Dialog>
}
