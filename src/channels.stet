// A television's channel list, whichever revision of the file it came from.

import ./slices

pub const max_number = 65_535  // Both revisions store a channel number in 16 bits.

pub type Number = Int where 1 <= it <= max_number
pub type Quality = Int where 0 <= it <= 100

pub table Revision | number: Int | name_bytes: Int | favorite_lists: Int {
  one              | 1           | 16              | 4
  two              | 2           | 255             | 8
}

pub data Frequency { kilohertz: u32, quality: Quality }

// What a broadcaster calls a station. Records that share these are duplicate signals of one
// station.
pub data Ids { network: u16, service: u16 }

// One station as it's received on one frequency.
pub data Station {
  frequency: Size,  // A position in the list's frequencies.
  ids: Ids,
  name: Text,
  region: u16,
  number: Number,
  is_locked: Bool,
}

// The ways in which a file can fail to be a channel list.
pub type Damage =
  | not_a_list
  | unknown_revision(u8)
  | bad_checksum
  | truncated
  | trailing_bytes
  | bad_quality(u8)
  | bad_name
  | bad_flags(u8)
  | channel_zero
  | shared_number(Int)
  | broken_favorites(list: Size)

// Each list of favorites holds positions in `stations`, in the owner's order.
pub type ChannelList {
  pub readonly revision: Revision,
  pub readonly frequencies: List<Frequency>,
  pub readonly stations: List<Station>,
  pub readonly favorites: List<List<Size>>,
}
  // No two stations share a channel number.
  claim @stations.all_distinct(station => station.number)

// Fails if two stations share a number, or if a list of favorites repeats a station or names one
// that isn't there.
pub fn ChannelList.new(
  revision: Revision,
  take frequencies: List<Frequency>,
  take stations: List<Station>,
  take favorites: List<List<Size>>,
) -> ChannelList {
  require favorites.size == revision.favorite_lists
  require stations.all(station => station.name.size <= revision.name_bytes)
  require stations.all(station => station.frequency < frequencies.size)
  require stations.map(station => station.frequency).is_sorted()

  if repeated_number(stations) is some(number) { fail Damage.shared_number(number) }
  for list, members in favorites {
    if members.any(member => member >= stations.size) or Set.of(members).size < members.size {
      fail Damage.broken_favorites(list)
    }
  }

  ChannelList { revision, frequencies, stations, favorites }
}

fn repeated_number(stations: [Station]) -> Number? {
  claim (result is none) == stations.all_distinct(station => station.number)

  var seen = Set<Number>()
  for station in stations {
    if not seen.add(station.number) { return station.number }
  }

  none
}

// Returns the same frequencies and stations, with a new number and lock for each station, and new
// favorites.
pub fn ChannelList.arranged(
  self,
  numbers: [Number],
  locked: [Bool],
  take favorites: List<List<Size>>,
) -> ChannelList {
  require numbers.size == @stations.size and locked.size == @stations.size
  require favorites.size == @favorites.size
  proved require numbers.all_distinct(number => number)

  stations = List.filled_by(@stations.size, at => {
    Station { ..@stations[at], number: numbers[at], is_locked: locked[at] }
  })

  ChannelList { ..self, stations, favorites }
}

// Returns the stations' positions, from the lowest channel number to the highest.
pub fn ChannelList.in_channel_order(self) -> List<Size> {
  slices.positions(@stations).sorted_by(at => @stations[at].number)
}

pub fn ChannelList.positions_by_number(self) -> Map<Number, Size> {
  claim every at, station in @stations { result.get(station.number) == at }
  claim every number, at in result { at < @stations.size and @stations[at].number == number }

  Map.of(slices.positions(@stations), at => (@stations[at].number, at))
}

pub fn ChannelList.frequency_of(self, station: Station) -> Frequency {
  @frequencies[station.frequency]
}

// Returns how many stations each frequency carries.
pub fn ChannelList.station_counts(self) -> List<Size> {
  var counts = List.filled(@frequencies.size, Size(0))
  for station in @stations { counts[station.frequency] += 1 }
  counts
}

// Reads a channel number as the owner writes it: in decimal, with no sign.
pub fn parse_number(text: Str) -> Number? { Number.of(try text.parse_digits(10)) }

// Returns the letter by which a television shows a list of favorites.
pub fn favorites_letter(list: Size) -> Char { Char(u8('A' + list)) }
