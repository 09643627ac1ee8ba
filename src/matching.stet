// Decides which signal of the scan takes over each channel of the old list. An "entry" is a
// position in the old list's stations, and a "signal" is a position in the scan's.
import ./channels { ChannelList, Ids }
import ./identity { Identities, Identity }
import ./names { Tag }

// What became of an entry.
pub type Fate =
  | kept(signal: Size)  // This signal takes over its number.
  // Its station has fewer signals now, and is on a lower number as this one.
  | merged(signal: Size)
  | uncertain  // It wasn't recognized, but nor was a signal that has its name.
  | vanished

// What a signal is to the owner.
pub type Role =
  | heir     // It takes over an entry's number.
  | arrival  // It's the strongest signal of a station that wasn't recognized.
  | spare    // It's any other duplicate.

// A name that unrecognized entries and unrecognized signals share. Both are in channel order.
pub data Doubt { entries: List<Size>, signals: List<Size> }

pub data Matching {
  known: List<Identity>,  // For each entry.
  found: List<Identity>,  // For each signal.
  fates: List<Fate>,
  roles: List<Role>,
  doubts: List<Doubt>,
}

// Returns the signal that the owner watches in place of the entry.
pub fn Fate.signal(self) -> Size? {
  match self {
    :kept(signal) | :merged(signal) => signal
    :uncertain | :vanished => none
  }
}

// No signal takes over two numbers.
pub spec fn has_distinct_heirs(fates: [Fate]) -> Bool {
  every later in 0..fates.size {
    every earlier in 0..later {
      fates[later] is not :kept(_) or fates[later] != fates[earlier]
    }
  }
}

// No value is in two slots, though any number of slots may be empty.
pub spec fn has_no_repeats<T: Exact>(slots: [T?]) -> Bool {
  every later in 0..slots.size {
    every earlier in 0..later { slots[later] is none or slots[later] != slots[earlier] }
  }
}

// The two lists, and what has been recognized in them.
type Matcher {
  known: List<Identity>,
  found: List<Identity>,
  successor_of: Map<Ids, Ids>,
  recognized: Set<Ids>,    // The scan's stations that succeed an old one.
  entries: List<Size>,     // In channel order.
  signals: List<Size>,     // In the scan's channel order.
  best_first: List<Size>,  // The signals by quality, and then in that order.
}

pub fn match_lists(previous: ChannelList, scan: ChannelList) -> Matching {
  claim result.fates.size == previous.stations.size
  claim has_distinct_heirs(result.fates)
  claim identity.are_faithful(result.known, result.found, previous, scan)

  Identities { known, found } = identity.identify(previous, scan)
  successor_of = identity.successors(known, found)
  signals = scan.in_channel_order()
  matcher = Matcher {
    known,
    found,
    successor_of,
    recognized: Set.of(successor_of.values()),
    entries: previous.in_channel_order(),
    signals,
    best_first: signals.sorted_by(signal => -scan.frequency_of(scan.stations[signal]).quality),
  }

  heirs = matcher.choose_heirs()
  doubts = matcher.doubts()
  fates = matcher.fates(heirs, doubts)
  roles = matcher.roles(heirs)
  Matching { known: matcher.known, found: matcher.found, fates, roles, doubts }
}

// Returns the entries that get a signal, each with its station's identifiers in the scan. If a
// station has more entries than signals, these are the ones with the lowest numbers.
fn Matcher.claimants(self) -> List<(Size, Ids)> {
  var signals_left = Map<Ids, Int>(), claimants = List<(Size, Ids)>()
  for each in @found { signals_left.increment(each.ids) }
  for entry in @entries {
    successor = @successor_of.get(@known[entry].ids) else continue
    if signals_left[successor] == 0 { continue }
    signals_left[successor] -= 1
    claimants.push((entry, successor))
  }

  claimants
}

// How much a duplicate has in common with an entry, from the most to the least. The region counts
// for more than the quality, since another region's edition has other programs.
type Likeness = name_and_region | region | station

type Traits = (Ids, u16?, Tag?)

fn Likeness.traits(self, station: Ids, each: Identity) -> Traits {
  match self {
    :name_and_region => (station, each.region, each.name)
    :region => (station, each.region, none)
    :station => (station, none, none)
  }
}

// Returns the signal, if any, that takes over each entry's number. Every entry tries for a close
// likeness before any settles for less, so that none takes the edition that belongs on another
// number.
fn Matcher.choose_heirs(self) -> List<Size?> {
  claim result.size == @known.size and has_no_repeats(result)

  var heirs = List<Size?>(), taken = Set<Size>()
  heirs.grow_to(@known.size, none)
  claimants = @claimants()
  for likeness in Likeness.all {
    invariant has_no_repeats(heirs) and every heir in heirs {
      if heir is some(signal) { taken.has(signal) }
    }

    var offers = @best_first.reversed()
      .group_by(signal => { likeness.traits(@found[signal].ids, @found[signal]) })

    for (entry, successor) in claimants {
      if heirs[entry] is not none { continue }
      edit offered = offers.get(likeness.traits(successor, @known[entry])) else continue
      heirs[entry] = take_last_free(edit offered, edit taken)
    }
  }

  heirs
}

fn take_last_free(edit offered: List<Size>, edit taken: Set<Size>) -> Size? {
  claim if result is some(signal) { taken.has(signal) and not (old taken).has(signal) }
  claim every signal in old taken { taken.has(signal) }

  while offered.pop() is some(signal) {
    if taken.add(signal) { return signal }
  }

  none
}

fn Matcher.doubts(self) -> List<Doubt> {
  missing = @entries.filter(entry => not @successor_of.has(@known[entry].ids))
  unfamiliar = @signals.filter(signal => not @recognized.has(@found[signal].ids))
  signals_named = unfamiliar.group_by(signal => @found[signal].name)

  var doubts = List<Doubt>()
  for name, entries in missing.group_by(entry => @known[entry].name) {
    if name is none { continue }
    doubts.push(Doubt { entries, signals: signals_named.get(name) else continue })
  }

  doubts
}

fn Matcher.fates(self, heirs: [Size?], doubts: [Doubt]) -> List<Fate> {
  claim result.size == heirs.size
  claim every entry, fate in result {
    if fate is :kept(signal) { heirs[entry] == signal }
  }

  in_doubt = Set.of(doubts.flat_map(doubt => doubt.entries))
  var first_heirs = Map<Ids, Size>()
  for entry in reverse @entries { first_heirs[@known[entry].ids] = heirs[entry] else continue }

  List.filled_by(heirs.size, entry => {
    if heirs[entry] is some(signal) { return Fate.kept(signal) }
    if first_heirs.get(@known[entry].ids) is some(signal) { return :merged(signal) }
    if in_doubt.has(entry) { :uncertain } else { :vanished }
  })
}

fn Matcher.roles(self, heirs: [Size?]) -> List<Role> {
  var roles = List.filled(@found.size, Role.spare), seen = copy @recognized
  for signal in @best_first {
    if seen.add(@found[signal].ids) { roles[signal] = :arrival }
  }

  for heir in heirs { roles[heir else continue] = :heir }
  roles
}
