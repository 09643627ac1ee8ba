// Tells the owner what a move did to their channels.
import unicode
import ./channels { ChannelList, Station }
import ./cut { Stored }
import ./listing
import ./matching { Role }
import ./mover { Move }
import ./names

type Row = List<Text>

pub fn describe(previous: ChannelList, scan: ChannelList, move: Move) -> Text {
  kept = move.matches.fates.count(fate => fate is :kept(_))
  total = previous.stations.size.with_noun("channel", "channels")
  sections: List<Text> = [
    "Kept {kept.with_commas()} of {total} on the same number.\n",
    section("Vanished", vanished(previous, move), [:right]),
    section("Not matched confidently", doubts(previous, scan, move), [:left, :right]),
    section("Arrived", newcomers(:arrival, scan, move), [:right]),
    section("Kept, with changes", changes(previous, scan, move), [:right]),
    section("Duplicates that are gone", merges(previous, move), [:right]),
    section("Spare duplicates", newcomers(:spare, scan, move), [:right]),
  ]

  sections.join("")
}

fn section(title: Str, rows: [Row], alignments: [unicode.Align]) -> Text {
  if rows.is_empty() { return "" }
  lines = unicode.format_table(rows, alignments).lines().map(line => "  {line}\n")
  "\n{title}:\n{lines.join("")}"
}

fn row(station: Station, notes: [Text]) -> Row {
  var cells: Row = ["{station.number}", listing.name(station), "region {station.region}"]
  if not notes.is_empty() { cells.push(notes.join(", ")) }
  cells
}

// The row of an old channel says what the owner has lost with it.
fn lost_row(previous: ChannelList, move: Move, entry: Size, favorites: Set<Size>) -> Row {
  var notes = List<Text>()
  if move.matches.verdicts.has(entry) { notes.push("by choice") }
  if previous.stations[entry].is_locked { notes.push("was locked") }
  if favorites.has(entry) { notes.push("was a favorite") }
  row(previous.stations[entry], notes)
}

// The row of a signal ends with its number in the scan, which is what a choice calls it.
fn signal_row(scan: ChannelList, move: Move, signal: Size, take notes: List<Text>) -> Row {
  notes.push("scan {scan.stations[signal].number}")
  row(move.list.stations[signal], notes)
}

fn new_row(scan: ChannelList, move: Move, signal: Size) -> Row {
  signal_row(scan, move, signal, if move.list.stations[signal].is_locked { ["locked"] } else { [] })
}

fn all_favorites(list: ChannelList) -> Set<Size> {
  Set.of(list.favorites.flat_map(members => members))
}

fn vanished(previous: ChannelList, move: Move) -> List<Row> {
  favorites = all_favorites(previous)
  previous.in_channel_order()
    .filter(entry => move.matches.fates[entry] == :vanished)
    .map(entry => lost_row(previous, move, entry, favorites))
}

fn doubts(previous: ChannelList, scan: ChannelList, move: Move) -> List<Row> {
  favorites = all_favorites(previous)
  var rows = List<Row>()
  for doubt in move.matches.doubts {
    for entry in doubt.entries {
      rows.push(after("was", lost_row(previous, move, entry, favorites)))
    }

    for signal in doubt.signals.sorted_by(each => move.list.stations[each].number) {
      rows.push(after("may be", new_row(scan, move, signal)))
    }
  }

  rows
}

fn after(words: Str, take cells: Row) -> Row {
  cells.insert(0, words)
  cells
}

// Leaves out the signals that are already listed as in doubt.
fn newcomers(role: Role, scan: ChannelList, move: Move) -> List<Row> {
  in_doubt = Set.of(move.matches.doubts.flat_map(doubt => doubt.signals))
  move.list.in_channel_order()
    .filter(signal => move.matches.roles[signal] == role and not in_doubt.has(signal))
    .map(signal => new_row(scan, move, signal))
}

fn changes(previous: ChannelList, scan: ChannelList, move: Move) -> List<Row> {
  var rows = List<Row>()
  for entry in previous.in_channel_order() {
    :kept(signal) = move.matches.fates[entry] else continue
    was = previous.stations[entry]
    now = move.list.stations[signal]

    var notes = List<Text>()
    if move.matches.verdicts.has(entry) {
      notes.push("by choice")
    } else if now.ids != was.ids {
      notes.push("matched by name and region")
    }

    old_name = Stored { text: was.name, revision: previous.revision }
    if not names.are_same(old_name, Stored { text: now.name, revision: move.list.revision }) {
      notes.push("was named {listing.name(was)}")
    }

    if now.region != was.region { notes.push("was region {was.region}") }
    if now.is_locked and not was.is_locked { notes.push("now locked") }
    if not notes.is_empty() { rows.push(signal_row(scan, move, signal, notes)) }
  }

  rows
}

fn merges(previous: ChannelList, move: Move) -> List<Row> {
  previous.in_channel_order().filter_map(entry => {
    :merged(signal) = move.matches.fates[entry] else return none
    row(previous.stations[entry], ["still on {move.list.stations[signal].number}"])
  })
}
