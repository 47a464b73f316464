// A lane's list of passages, each with a handle that moves it. The list is a column of a sortable
// board, which moves a passage by clicks or keys. Drags are drag.stet's, since the board would drop
// a passage in the nearest lane wherever the pointer was, and never in the arrivals. Either way,
// `Plan.spot_in_place_of` says where the passage goes, and `hand.move` puts it there.
import browser
import extra/sortable
import ../desk
import ../rules/canal { Lane }
import ../rules/lockages { Turn }
import ../rules/passage { Passage }
import ../words
import ./drag
import ./hand

live turns =
  Lane.all.map(lane => lockages.turns(desk.plan.passages(lane), desk.schedule.lockages(lane)))

// A passage is known by its first ship.
live board = sortable.board(
  @turns,
  turn => turn.passage.ships[0].id,
  turn => "the passage of {words.names(turn.passage.ships)}",
  on.move: move_passage(value),
)

fn move_passage(move: sortable.Move<Int>) {
  ships = @turns[move.from.list][move.from.index].passage.ships
  hand.move(ships, desk.plan.spot_in_place_of(Lane.all[move.to.list], move.to.index, ships))
}

pub view PassageList(lane: Lane, draw: view(Turn)) {
  <sortable.Column
    class="passages"
    board={@board}
    index={Int(lane)}
    label="{lane.title}'s passages"
    by_handle_only
  >
    view row(turn) {
      <div class="turn">
        <Grip passage={turn.passage}/>
        draw(turn)
      </div>
    }
  </sortable.Column>
}

// The board has no way to give up just its drags. So this covers the board's handle from inside,
// and takes the presses that could begin one, while clicks go on through. Only this view and
// passage_list.css know the package's class names, and the drag tests fail if those change.
view Grip(passage: Passage) {
  <span
    class="grip"
    on.mount={element.closest(".sortable-row")?.query_selector(".sortable-handle")?.append(element)}
    on.pointerdown={
      if @board.planned is none {
        event.stop_propagation()
        drag.begin(:passage(passage.ships), event)
      }
    }
  ></span>
}
