// A slow and obvious version of a move, written from the rules in README.md and NOTES.md. It calls
// none of the program's logic, and tells stations apart by their channel numbers.
import ./channels { ChannelList, Ids, Revision, Station }
import ./samples { Picks, list_of }

pub data Outcome {
  stations: List<Station>,  // In the scan's channel order.
  favorites: List<List<Int>>,
  vanished: List<Int>,
  uncertain: List<Int>,
}

// This list of favorites would still have a station, but the scan has no such list.
pub data Refusal { list: Size }

// The choices take all of a station's signals, and none is for its lowest number.
pub data EmptyLowest {}

type World {
  known: List<Station>,
  found: List<Station>,
  groups: List<List<Text>>,  // Each holds the spellings of one name.
  links: List<(Ids, Ids)>,
  name_bytes: Size,  // How much of a name both lists have room for.
}

const invisible = "\u{86}\u{87}\u{ad}\u{200b}\u{200c}\u{200d}\u{200e}\u{200f}\u{2060}\u{feff}"

// The samples' only accent is on an e. This leaves any spaces at the end.
fn plain(name: Str) -> Text {
  var text: Text = name
  for mark in invisible.chars { text = text.replace("{mark}", "") }
  text = text.trim_start().replace("É", "e\u{301}").replace("é", "e\u{301}").lower_ascii()
  text.replace("İ", "i").replace("ı", "i").replace("i\u{307}", "i")
}

// Returns the same text for each spelling of a name, with no allowance for a cut.
pub fn whole_name(name: Str) -> Text { plain(name).trim() }

// Returns each way that a name could have gone on, with a character that had no room. Any letter
// could have had an accent, and the two together can take three bytes.
fn continued(name: Str, revision: Revision) -> List<Text> {
  if revision == :two { return [] }
  letters = "abcdefghijklmnopqrstuvwxyz".char_list()
  bare = (letters + " '12\u{301}".char_list()).map(next => ("{next}", next.utf8_size()))
  accented = letters.map(next => ("{next}\u{301}", 3))
  (bare + accented)
    .filter(((_, size)) => name.size + size > 16)
    .map(((next, _)) => plain("{name}{next}"))
}

data Spelling { whole: Text, cut: Text, continued: List<Text> }

fn Spelling.may_be(self, other: Spelling) -> Bool {
  @whole == other.whole
    or @cut == other.cut
    or @continued.any(longer => other.whole.starts_with(longer) or other.continued.has(longer))
}

fn shared_name_bytes(previous: ChannelList, scan: ChannelList) -> Size {
  if previous.revision == :one or scan.revision == :one { 16 } else { 255 }
}

fn name_groups(
  previous: ChannelList,
  scan: ChannelList,
  counts: fn(Station) -> Bool,
) -> List<List<Text>> {
  name_bytes = shared_name_bytes(previous, scan)
  var spellings = Map<(Text, Revision), Spelling>()
  for list in [previous, scan] {
    for each in list.stations.filter(counts) {
      if whole_name(each.name).is_empty() or spellings.has((each.name, list.revision)) { continue }
      spellings[(each.name, list.revision)] = Spelling {
        whole: whole_name(each.name),
        cut: plain(each.name.first_bytes(name_bytes)).trim(),
        continued: continued(each.name, list.revision),
      }
    }
  }

  var groups = List<List<Text>>()
  for _, ours in spellings {
    alike = spellings.filter_map(((name, _), theirs) => {
      if ours.may_be(theirs) { copy name } else { none }
    })

    joined = groups.filter(group => alike.any(name => group.has(name))).flat_map(group => group)
    groups.retain(group => not alike.any(name => group.has(name)))
    groups.push(Set.of(alike + joined).keys())
  }

  groups
}

// Returns the same number for stations with the same name, or none if it's blank.
fn World.name(self, station: Station) -> Size? {
  @groups.find_where(group => group.has(station.name))
}

fn World.same_name(self, a: Station, b: Station) -> Bool {
  @name(a) is not none and @name(a) == @name(b)
}

fn World.same_label(self, a: Station, b: Station) -> Bool {
  @same_name(a, b) and a.region == b.region
}

// Returns each pair of an old and a new station that could only be matched by name and region.
fn name_links(previous: ChannelList, scan: ChannelList) -> List<(Ids, Ids)> {
  gone = previous.stations.filter(was => not scan.stations.any(now => now.ids == was.ids))
  new = scan.stations.filter(now => not previous.stations.any(was => was.ids == now.ids))
  var links = List<(Ids, Ids)>()
  for region, ours in gone.group_by(was => was.region) {
    theirs = new.filter(now => now.region == region)
    for group in name_groups(previous, scan, each => ours.has(each) or theirs.has(each)) {
      for was in ours.filter(each => group.has(each.name)) {
        for now in theirs.filter(each => group.has(each.name)) {
          links.push_unique((was.ids, now.ids))
        }
      }
    }
  }

  links
}

fn World.successor(self, ids: Ids) -> Ids? {
  if @found.any(each => each.ids == ids) { return ids }
  link = try @links.first_where(each => each.0 == ids)
  if @links.count(each => each.0 == link.0 or each.1 == link.1) == 1 { link.1 } else { none }
}

fn World.is_recognized(self, now: Station) -> Bool {
  @known.any(was => @successor(was.ids) == now.ids)
}

fn World.may_have_become(self, was: Station, now: Station) -> Bool {
  @same_name(was, now) and @successor(was.ids) is none and not @is_recognized(now)
}

// Their whole names are alike, or their first 16 bytes are.
fn World.plainly_alike(self, a: Station, b: Station) -> Bool {
  start = whole_name(a.name.first_bytes(@name_bytes))
  whole_name(a.name) == whole_name(b.name)
    or (not start.is_empty() and start == whole_name(b.name.first_bytes(@name_bytes)))
}

fn World.inherits_lock(self, now: Station) -> Bool {
  is_new_edition = not @known.any(was => was.region == now.region and @plainly_alike(was, now))
  @known.filter(was => @known.any(each => each.ids == was.ids and each.is_locked)).any(was => {
    @successor(was.ids) == now.ids
      or @same_label(was, now)
      or (@same_name(was, now) and is_new_edition)
      or @may_have_become(was, now)
  })
}

fn World.new(previous: ChannelList, scan: ChannelList) -> World {
  World {
    known: previous.stations.sorted_by(each => each.number),
    found: scan.stations.sorted_by(each => each.number),
    groups: name_groups(previous, scan, _ => true),
    links: name_links(previous, scan),
    name_bytes: shared_name_bytes(previous, scan),
  }
}

// Returns the signal that was chosen for this very number.
fn World.chosen(self, picks: Picks, was: Station) -> Station? {
  number = try picks.get(was.number)
  @found.first_where(now => now.number == number)
}

// Returns the station that the choices lead this number to.
fn World.chosen_station(self, picks: Picks, was: Station) -> Ids? {
  if picks.has(was.number) { return @chosen(picks, was)?.ids }
  @known.filter(each => each.ids == was.ids).filter_map(each => @chosen(picks, each)).first()?.ids
}

// The choices, the whole lists, and what's left of them to be matched.
type Plan { picks: Picks, world: World, rest: World }

fn Plan.new(previous: ChannelList, scan: ChannelList, picks: Picks) -> Plan {
  world = World(previous, scan)
  known = world.known.filter(
    was => not picks.has(was.number) and world.chosen_station(picks, was) is none
  )
  found = world.found.filter(
    now => not world.known.any(was => world.chosen_station(picks, was) == now.ids)
  )
  rest = World(list_of(known, [], previous.revision), list_of(found, [], scan.revision))
  Plan { picks, world, rest }
}

fn Plan.lead(self, was: Station) -> Ids? {
  if @rest.known.has(was) { @rest.successor(was.ids) } else { @world.chosen_station(@picks, was) }
}

fn Plan.may_be(self, was: Station, now: Station) -> Bool {
  @rest.known.has(was) and @rest.found.has(now) and @rest.may_have_become(was, now)
}

pub fn outcome(
  previous: ChannelList,
  scan: ChannelList,
  picks: Picks = Map(),
  arrivals_from: Int? = none,
) -> Outcome {
  plan = Plan(previous, scan, picks)
  world = plan.world
  best_first =
    world.found.sorted_by(each => (-scan.frequencies[each.frequency].quality, each.number))
  var numbers = kept_numbers(plan, best_first)
  kept = numbers.values()
  number_newcomers(plan, best_first, arrivals_from, edit numbers)
  locked = locked_numbers(plan)

  favorites = List.filled_by(8, list => {
    members = (previous.favorites.get(list) else []).map(member => previous.stations[member])
    var carried = List<Int>()
    for was in members {
      lead = plan.lead(was) else continue
      lowest =
        world.known.first_where(each => plan.lead(each) == lead) else panic("it has a number")
      if kept.has(was.number) {
        carried.push(was.number)
      } else if not members.has(lowest) {
        carried.push_unique(lowest.number)
      }
    }

    carried
  })

  for list in scan.favorites.size..8 {
    if not favorites[list].is_empty() { fail Refusal { list } }
  }

  var vanished = List<Int>(), uncertain = List<Int>()
  for was in world.known {
    if plan.lead(was) is not none { continue }
    in_doubt = world.found.any(now => plan.may_be(was, now))
    if in_doubt { uncertain.push(was.number) } else { vanished.push(was.number) }
  }

  stations = world.found.map(now => {
    Station { ..now, number: numbers[now.number], is_locked: locked.has(now.number) }
  })

  Outcome { stations, favorites: favorites[..scan.favorites.size], vanished, uncertain }
}

// Maps a signal's number in the scan to the old number that it takes over.
fn kept_numbers(plan: Plan, best_first: [Station]) -> Map<Int, Int> {
  world = plan.world
  var numbers = Map<Int, Int>()
  for number, signal in plan.picks { numbers[signal else continue] = number }
  for lead, channels in world.known.group_by(was => plan.lead(was)) {
    if lead is none { continue }
    signals = best_first.filter(now => lead == now.ids and not numbers.has(now.number))
    unchosen = channels.filter(was => not plan.picks.has(was.number))
    for signal, number in share(world, unchosen, signals) { numbers[signal] = number }
    if not numbers.values().has(channels[0].number) {
      if signals.is_empty() { fail EmptyLowest {} }
      for signal, number in share(world, channels[..1], signals) { numbers[signal] = number }
    }
  }

  numbers
}

// Shares one station's signals among these channels of it.
fn share(world: World, channels: [Station], signals: [Station]) -> Map<Int, Int> {
  var numbers = Map<Int, Int>()
  for step in 0..10 {
    for was in channels {
      if numbers.values().has(was.number) { continue }
      chosen =
        signals.first_where(now => not numbers.has(now.number) and suits(world, step, was, now))
      if chosen is some(now) { numbers[now.number] = was.number }
    }
  }

  numbers
}

fn suits(world: World, step: Int, was: Station, now: Station) -> Bool {
  is_very_same = whole_name(now.name) == whole_name(was.name)
  is_stored_alike = world.as_cut(now) == world.as_cut(was)
  may_be_unchanged = is_stored_alike and (is_very_same or world.as_cut(was) is not none)
  match step {
    0 => now.region == was.region and may_be_unchanged and is_very_same
    1 => now.region == was.region and may_be_unchanged
    2 => now.region == was.region and is_very_same
    3 => now.region == was.region and world.name(now) == world.name(was)
    4 => now.region == was.region
    5 => world.same_name(was, now) and may_be_unchanged and is_very_same
    6 => world.same_name(was, now) and may_be_unchanged
    7 => world.same_name(was, now) and is_very_same
    8 => world.same_name(was, now)
    else => true
  }
}

// Returns what revision 1 keeps of a name, in lower case, unless nothing can have been cut from it.
fn World.as_cut(self, station: Station) -> Text? {
  if @name_bytes > 16 or station.name.size + 4 <= 16 { return none }
  station.name.first_bytes(16).replace("É", "é").lower_ascii()
}

fn number_newcomers(
  plan: Plan,
  best_first: [Station],
  arrivals_from: Int?,
  edit numbers: Map<Int, Int>,
) {
  world = plan.world
  arrivals = world.found.filter(now => {
    not world.known.any(was => plan.lead(was) == now.ids)
      and best_first.first_where(each => each.ids == now.ids) == now
  })

  var highest: Int = world.known.last()?.number else 0
  var next = arrivals_from else highest + 1
  for now in arrivals {
    next = unused_from(next, world, numbers)
    numbers[now.number] = next
    highest = max(highest, next)
  }

  for now in world.found {
    if not numbers.has(now.number) {
      numbers[now.number] = unused_from(highest + 1, world, numbers)
    }
  }
}

// The samples are too small to run out of numbers that the old list didn't have.
fn unused_from(start: Int, world: World, numbers: Map<Int, Int>) -> Int {
  var number = start
  loop {
    if number > 65_535 { number = 1 }
    if not world.known.any(was => was.number == number) and not numbers.values().has(number) {
      return number
    }

    number += 1
  }
}

// Returns the scan's numbers for the signals that end up locked.
fn locked_numbers(plan: Plan) -> List<Int> {
  world = plan.world
  with_lock =
    world.known.filter(was => world.known.any(each => each.ids == was.ids and each.is_locked))
  var locked = world.found.filter(now => {
    now.is_locked
      or world.inherits_lock(now)
      or with_lock.any(was => plan.lead(was) == now.ids or plan.may_be(was, now))
  })

  for _ in world.found {
    locked = world.found.filter(
      now => locked.any(each => each.ids == now.ids or world.same_label(each, now))
    )
  }

  locked.map(now => now.number)
}
