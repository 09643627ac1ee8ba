// The one way in which tests run a whole move.
import ./channels { ChannelList, Number }
import ./choices
import ./matching { Matching }
import ./mover
import ./report

pub data Moved {
  list: ChannelList,
  matches: Matching,
  report: Text,
  locked: List<Int>,  // The scan's numbers for the signals that ended up locked.
}

// `chosen` is the text of a file of choices. This fails if the move is refused.
pub fn run_move(
  previous: ChannelList,
  scan: ChannelList,
  chosen: Str = "",
  arrivals_from: Number? = none,
) -> Moved {
  move = mover.carry_over(previous, scan, choices.parse(chosen), arrivals_from)
  locked: List<Int> = scan.in_channel_order()
    .filter(signal => move.list.stations[signal].is_locked)
    .map(signal => scan.stations[signal].number)

  text = report.describe(previous, scan, move)
  Moved { list: move.list, matches: move.matches, report: text, locked }
}
