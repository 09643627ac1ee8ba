// Short ways to write channel lists in tests.
import ./channels { ChannelList, Frequency, Ids, Number, Revision, Station }

// The frequencies of every sample list, from the weakest to the strongest.
pub const weak = 0
pub const fair = 1
pub const strong = 2

pub fn frequencies() -> List<Frequency> {
  [
    Frequency { kilohertz: 474_000, quality: 30 },
    Frequency { kilohertz: 522_000, quality: 60 },
    Frequency { kilohertz: 618_000, quality: 90 },
  ]
}

pub fn station(
  number: Number,
  service: u16,
  name: Str,
  region: u16 = 0,
  on: Size = fair,
  is_locked: Bool = false,
) -> Station {
  Station { frequency: on, ids: Ids { network: 7, service }, name, region, number, is_locked }
}

// `favorites` are given by channel number, and the lists that are left out are empty.
pub fn list_of(
  stations: [Station],
  favorites: [List<Int>] = [],
  revision: Revision = :two,
) -> ChannelList {
  stored = stations.sorted_by(each => each.frequency)
  var members: List<List<Size>> = favorites.map(numbers => numbers.map(number => {
    stored.find_where(each => each.number == number) else panic("no such channel")
  }))

  members.grow_to(revision.favorite_lists, [])
  ChannelList(revision, frequencies(), stored, members) catch _ { panic("a sample is damaged") }
}
