// Describes a channel list for a person to read.
import unicode
import ./channels { ChannelList, Frequency, Station }
import ./spelling

pub fn describe(list: ChannelList) -> Text {
  var text =
    "Revision {list.revision.number}: {list.stations.size.with_noun("channel", "channels")}"
  text.add(" on {list.frequencies.size.with_noun("frequency", "frequencies")}\n")

  if not list.stations.is_empty() {
    var rows: List<List<Text>> = [["No.", "Name", "Region", "Ids", "Signal"]]
    for at in list.in_channel_order() { rows.push(row(list, list.stations[at])) }
    text.add("\n{unicode.format_table(rows, [:right])}")
  }

  if list.favorites.any(members => not members.is_empty()) { text.add("\n") }
  for which, members in list.favorites {
    if members.is_empty() { continue }
    numbers = members.map(member => "{list.stations[member].number}")
    text.add("Favorites {channels.favorites_letter(which)}: {numbers.join(", ")}\n")
  }

  text
}

fn row(list: ChannelList, station: Station) -> List<Text> {
  var cells: List<Text> = [
    "{station.number}",
    name(station),
    "{station.region}",
    "{station.ids.network}:{station.ids.service}",
    signal(list.frequency_of(station)),
  ]

  if station.is_locked { cells.push("locked") }
  cells
}

// Broadcasters' emphasis marks are left out, or they'd be printed like other control characters.
pub fn name(station: Station) -> Text {
  if spelling.has_nothing_to_see(station.name) { return "(no name)" }
  station.name.replace("\u{86}", "").replace("\u{87}", "")
}

fn signal(frequency: Frequency) -> Text {
  kilohertz = Int(frequency.kilohertz)
  "{kilohertz / 1000}.{(kilohertz % 1000).zero_pad(3)} MHz, {frequency.quality}%"
}
