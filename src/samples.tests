// Short ways to write channel lists in tests.
import random
import ./channels { ChannelList, Frequency, Ids, Number, Revision, Station }

// The frequencies of every sample list, from the weakest to the strongest.
pub const weak = 0
pub const fair = 1
pub const strong = 2

pub fn frequencies() -> List<Frequency> {
  [
    Frequency { kilohertz: 474_000, quality: 30 },
    Frequency { kilohertz: 522_000, quality: 60 },
    Frequency { kilohertz: 618_000, quality: 90 },
  ]
}

pub fn station(
  number: Number,
  service: u16,
  name: Str,
  region: u16 = 0,
  on: Size = fair,
  is_locked: Bool = false,
  network: u16 = 7,
) -> Station {
  Station { frequency: on, ids: Ids { network, service }, name, region, number, is_locked }
}

// The list holds as much of each name as its revision has room for. `favorites` are given by
// channel number, and the lists that are left out are empty.
pub fn list_of(
  stations: [Station],
  favorites: [List<Int>] = [],
  revision: Revision = :two,
) -> ChannelList {
  stored = stations
    .map(each => Station { ..each, name: each.name.first_bytes(revision.name_bytes) })
    .sorted_by(each => each.frequency)
  var members: List<List<Size>> = favorites.map(numbers => numbers.map(number => {
    stored.find_where(each => each.number == number) else panic("no such channel")
  }))

  members.grow_to(revision.favorite_lists, [])
  ChannelList(revision, frequencies(), stored, members) catch _ { panic("a sample is damaged") }
}

// Generated stations come from a small world, so that their identifiers and names often collide.
pub table Name | text: Str {
  news         | "News"
  news_again   | " NEWS"
  kids         | "Kids"
  long_one     | "Northern Sports 1"
  long_two     | "Northern Sports 2"
  short        | "Northern Sports"
  full         | "Northern Sportsa"
  accented     | "Télévision d'été"
  apart        | "Te\u{301}le\u{301}vision d'e\u{301}te\u{301}"
  capitals     | " TÉLÉVISION D'ÉTÉ "
  winter       | "Télévision d'hiver"
  unaccented   | "Television d'ete"
  indented     | "  northern sports 2"
  emphasized   | "\u{86}News\u{87} \u{200e}"
  turkish      | "KİDS"
  only_marks   | "\u{86}\u{87}"
  spaces       | "  "
  zero_width   | "\u{200b}"
  blank        | ""
}

pub type Network = u16 where 7 <= it <= 8
pub type Service = u16 where it < 6
pub type Region = u16 where it < 2
pub type Band = Int where weak <= it <= strong
pub type Dial = Int where 1 <= it <= 12 or 65_533 <= it <= 65_535
pub type Slot = Int where 0 <= it < 8

pub data Sketch {
  number: Dial,
  network: Network,
  service: Service,
  name: Name,
  region: Region,
  on: Band,
  is_locked: Bool,
}

pub data ListSketch { revision: Revision, stations: List<Sketch>, favorites: List<(Slot, u8)> }

// Builds a valid list, by leaving out each station whose number is taken.
pub fn ListSketch.build(self, first_service: u16 = 0) -> ChannelList {
  var stations = List<Station>()
  for each in @stations {
    if stations.any(earlier => earlier.number == each.number) { continue }
    service = first_service + each.service
    stations.push(
      station(
        each.number, service, each.name.text, each.region, each.on, each.is_locked, each.network,
      )
    )
  }

  var favorites = List.filled(@revision.favorite_lists, List<Int>())
  for (slot, choice) in @favorites {
    if stations.is_empty() { break }
    favorites[slot % favorites.size].push_unique(stations[Int(choice) % stations.size].number)
  }

  list_of(stations, favorites, @revision)
}

// With a shift, some or all of the scan's identifiers are new.
pub type Shift = u16 where it <= 6

pub data MoveSketch { was: ListSketch, now: ListSketch, shift: Shift, seed: u32 }

// Builds an old list and a scan. Locks are thinned out, or nearly every signal would be locked.
pub fn MoveSketch.build(self) -> (ChannelList, ChannelList) {
  var rng = random.new(@seed), known = copy @was, found = copy @now
  for edit each in known.stations { each.is_locked = each.is_locked and rng.below(3) == 0 }
  for edit each in found.stations { each.is_locked = each.is_locked and rng.below(9) == 0 }
  (known.build(), found.build(first_service: @shift))
}

pub type EditionRegion = u16 where it < 4

pub data Edition { number: Dial, name: Name, region: EditionRegion, on: Band }

// One station, on more numbers and in more regions than a ListSketch is likely to give it.
pub data StationSketch { revision: Revision, editions: List<Edition>, favorites: List<u8> }

pub fn StationSketch.build(self) -> ChannelList {
  var stations = List<Station>(), favorites = List<Int>()
  for each in @editions {
    if stations.any(earlier => earlier.number == each.number) { continue }
    stations.push(station(each.number, 10, each.name.text, each.region, each.on))
  }

  for choice in @favorites {
    if stations.is_empty() { break }
    favorites.push_unique(stations[Int(choice) % stations.size].number)
  }

  list_of(stations, [favorites], @revision)
}

// Maps an old number to the scan's, or to none if it's gone.
pub type Picks = Map<Int, Int?>

// With fewer stations, each has more numbers and signals for the choices to split and join.
pub type StationCount = u16 where 1 <= it <= 6

pub data ChoiceSketch { move: MoveSketch, station_count: StationCount }

// Builds an old list, a scan, and a few choices among their numbers.
pub fn ChoiceSketch.build(self) -> (ChannelList, ChannelList, Picks) {
  var move = copy @move, rng = random.new(@move.seed)
  move.shift %= @station_count + 1
  for edit each in move.was.stations { each.service %= @station_count }
  for edit each in move.now.stations { each.service %= @station_count }
  (previous, scan) = move.build()
  (previous, scan, pick(edit rng, previous, scan))
}

fn pick(edit rng: random.Rng, previous: ChannelList, scan: ChannelList) -> Picks {
  var picks = Picks()
  for _ in 0..=rng.below(4) {
    was = rng.choice(previous.stations) else break
    number: Int? = if rng.below(4) == 0 { none } else { rng.choice(scan.stations)?.number }
    if number is none or not picks.values().has(number) { picks[was.number] = number }
  }

  picks
}

// Builds lists with so few stations and names that one choice often bears on another.
pub fn crowded(seed: Size) -> (ChannelList, ChannelList, Picks) {
  var rng = random.new(seed)
  previous = crowded_list(edit rng, lock_odds: 4)
  scan = crowded_list(edit rng, lock_odds: 30)
  (previous, scan, pick(edit rng, previous, scan))
}

fn crowded_list(edit rng: random.Rng, lock_odds: Size) -> ChannelList {
  var numbers: List<Int> = [1, 2, 3, 4, 5, 6, 7], stations = List<Station>()
  rng.shuffle(edit numbers)
  for number in numbers[rng.below(4)..] {
    name = ["News", "Kids", "Late"][rng.below(3)]
    (service, region) = (u16(rng.below(5)), u16(rng.below(3)))
    stations.push(station(number, service, name, region, rng.below(3), rng.below(lock_odds) == 0))
  }

  list_of(stations, [stations[rng.below(4)..].map(each => Int(each.number))])
}

// Returns the text of a file with these choices.
pub fn choices_of(picks: Picks) -> Text {
  lines = picks.map((number, pick) => if pick is some(signal) {
    "{number} = {signal}"
  } else {
    "{number} = none"
  })

  lines.join("\n")
}
