// How the page words its times, costs and refusals.
import ./rules/canal { Lane, Level, Ship, TimeOfDay }
import ./rules/passage { Refusal }
import ./rules/plan { Plan, Spot }
import ./rules/schedule { Cost }
import ./rules/season { HoldRefusal, max_holds }

const minutes_in_day = 24 * 60

pub fn clock(minutes: Int) -> Text {
  time = "{(minutes / 60 % 24).zero_pad(2)}:{(minutes % 60).zero_pad(2)}"
  if minutes < minutes_in_day { time } else { "{time} +{minutes / minutes_in_day}d" }
}

// Reads what a time field holds, such as "06:30".
pub fn read_clock(text: Str) -> TimeOfDay? {
  (hour, some(minute)) = text.cut(':') else return none
  TimeOfDay.of(60 * Int(try u8.of(try hour.to_int())) + try u8.of(try minute.to_int()))
}

pub fn water(megaliters: Int) -> Text { "{megaliters.with_commas()} ML" }
pub fn minutes(count: Int) -> Text { "{count.with_commas()} min" }

pub fn change(difference: Cost) -> Text {
  "{signed(difference.water)} ML, {signed(difference.waiting)} min"
}

fn signed(number: Int) -> Text {
  "{if number < 0 { "−" } else { "+" }}{number.abs().with_commas()}"
}

pub fn figure(number: Int) -> Text {
  if number < 0 { signed(number) } else { number.with_commas() }
}

pub fn names(ships: [Ship]) -> Text {
  all = ships.map(ship => ship.name)
  if all.size < 2 { return all.join("") }
  "{all[..all.size - 1].join(", ")} and {all[all.size - 1]}"
}

pub fn place(plan: Plan, spot: Spot) -> Text {
  there = names(plan.ships_at(spot))
  position = if spot.joins {
    "with {there}"
  } else if there.is_empty() {
    "last"
  } else {
    "before {there}"
  }

  "{position} in the {spot.lane.name} lane"
}

pub table heading(from: Level) -> Str {
  :sea  => "Up to the lake"
  :lake => "Down to the sea"
}

pub fn refusal(reason: Refusal, lane: Lane) -> Text {
  match reason {
    :no_ships => "No ship to place"
    :same_ship_twice => "Already in this passage"
    :too_wide => "Too wide: the limit is {passage.max_beam(lane)} m"
    :opposite_ways => "Going the other way"
    :too_long(excess) => "Too long by {excess} m"
  }
}

pub fn hold_refusal(reason: HoldRefusal) -> Text {
  match reason {
    :not_due => "No longer on this day"
    :season_ends => "The season ends today"
    :already_held => "Already held over once"
    :none_left => "All {max_holds} holds are used"
  }
}

pub fn holds_left(count: Int) -> Text { "{count.with_noun("hold", "holds")} left" }

expect clock(365) == "06:05" and clock(1439) == "23:59" and clock(1440) == "00:00 +1d"
expect change(Cost { water: -1200, waiting: 0 }) == "−1,200 ML, +0 min"
