// The rules of the lock and the page's controls, for someone who's new to both.
import widgets/dialog
import widgets/shortcuts
import ./keys
import ./rules/canal { Lane, end_clearance, lift, sailing_minutes, side_clearance }
import ./rules/fleet
import ./rules/season { max_holds }
import ./words

pub view Help(on.close) {
  <dialog.Dialog class="help" aria-label="How it works" on.close={on.close()}>
    <header>
      <h2>"How it works"</h2>
      <button on.click={on.close()}>"Close"</button>
    </header>
    <p>
      "The lake stands {lift} m above the sea. A chamber fills from the lake and drains to the sea, "
      "so every drain spends fresh water. Give each ship a passage, and stay within the day's "
      "water and waiting."
    </p>
    <h3>"The rules"</h3>
    <ul>
      <li>
        "A ship enters only a chamber at its own level. If the chamber is at the other one, an "
        "empty fill or drain is put in for you."
      </li>
      <li>
        "Ships share a passage if they're going the same way and fit in line, {end_clearance} m from "
        "the gates and each other, and {side_clearance} m from each wall."
      </li>
      <li>
        "Each drain counts once, with or without a ship. A fill costs nothing until it's drained. "
        "An ML is a million liters."
      </li>
      <li>"Ships take {words.minutes(sailing_minutes)} to sail in, and as long to sail out."</li>
      for lane in Lane.all {
        <li>
          "The {lane.name} lane fills or drains in {words.minutes(lane.turn_minutes)}, and a drain "
          "spends {words.water(lane.water())}."
        </li>
      }
    </ul>
    <h3>"Moving ships"</h3>
    <p>
      "Drag a ship between passages, onto one to share it, or back to the arrivals. Or choose the "
      "ship and then its place, by clicking or with Tab and Enter. A passage's dotted handle moves "
      "all of it, to another place in the lanes, or by dragging back to the arrivals. A passage that's "
      "dropped on another doesn't join it, so move the ships one at a time to share. Whatever is "
      "dropped outside the lanes and the arrivals stays where it was."
    </p>
    <h3>"Changing a ship"</h3>
    <p>
      "On Your own day, open Ships and limits and press Change beside a ship. Correct it in the form, "
      "and press Save ship, or Cancel to leave it as it was. It keeps its place in the plan, unless it "
      "no longer fits its passage, and then it goes back to the arrivals. One Undo puts back the ship "
      "and the plan. The ships of the set days and the season can't be changed."
    </p>
    <h3>"The season"</h3>
    <p>
      "A practice day starts afresh. The season is the five set days in order, with plans of their "
      "own, and each inherits the day before. Pass all five to pass it."
    </p>
    <ul>
      <li>"Each chamber opens where the day before's plan leaves it."</li>
      <li>
        "A day's allowance is the set allowances so far, less the water that the earlier days count, "
        "but never below 0. Waiting limits don't carry over."
      </li>
      <li>
        "Choose a ship and press Hold over, and it arrives the next day at "
        "{words.clock(fleet.morning)}, and waits from then. The season has {max_holds} holds. A ship "
        "can't be held twice, or on Drought. Bring back, on its own day, frees the hold."
      </li>
      <li>
        "A change reaches the later days at once. They keep their passages, but none is passed while "
        "an earlier day has ships to plan. A suggestion says if they'd spend more or less."
      </li>
      <li>"The ledger, under the lanes, has every day's figures and the season's water."</li>
      <li>"One Undo and Redo cover the season, and open the day where the step was made."</li>
    </ul>
    <shortcuts.Sheet commands={keys.commands}/>
  </dialog.Dialog>
}
