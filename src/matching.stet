// Decides which signal of the scan takes over each channel of the old list. An "entry" is a
// position in the old list's stations, and a "signal" is a position in the scan's.
part proofs/matching

import ./channels { ChannelList, Ids }
import ./identity { Identities, Identity }
import ./names { Tag }

// What became of an entry.
pub type Fate =
  | kept(signal: Size)  // This signal takes over its number.
  // Its station has fewer signals now, and is on a lower number as this one.
  | merged(signal: Size)
  | uncertain  // It wasn't recognized, but nor was a signal that has its name.
  | vanished

// What a signal is to the owner.
pub type Role =
  | heir     // It takes over an entry's number.
  | arrival  // It's the strongest signal of a station that wasn't recognized.
  | spare    // It's any other duplicate.

// A name that unrecognized entries and unrecognized signals share. Both are in channel order.
pub data Doubt { entries: List<Size>, signals: List<Size> }

pub data Matching {
  known: List<Identity>,  // For each entry.
  found: List<Identity>,  // For each signal.
  fates: List<Fate>,
  roles: List<Role>,
  doubts: List<Doubt>,
}

// Returns the signal that the owner watches in place of the entry.
pub fn Fate.signal(self) -> Size? {
  match self {
    :kept(signal) | :merged(signal) => signal
    :uncertain | :vanished => none
  }
}

// No signal takes over two numbers.
pub spec fn has_distinct_heirs(fates: [Fate]) -> Bool {
  every later in 0..fates.size {
    every earlier in 0..later {
      fates[later] is not :kept(_) or fates[later] != fates[earlier]
    }
  }
}

// No value is in two slots, though any number of slots may be empty.
pub spec fn has_no_repeats<T: Exact>(slots: [T?]) -> Bool {
  every later in 0..slots.size {
    every earlier in 0..later { slots[later] is none or slots[later] != slots[earlier] }
  }
}

// An entry has a signal just if its station is recognized, and that's a signal of the station that
// it has become.
pub spec fn follows_stations(known: [Identity], found: [Identity], fates: [Fate]) -> Bool {
  fates.size == known.size and every entry, fate in fates {
    match fate {
      :kept(signal) | :merged(signal) => signal < found.size
        and identity.has_become(known, known[entry].ids, found, found[signal].ids)
      :uncertain | :vanished => every now: Ids {
        not identity.has_become(known, known[entry].ids, found, now)
      }
    }
  }
}

// A recognized station only gives up a number if each of its signals is on a lower one of its own.
pub spec fn merges_only_if_short(previous: ChannelList, found: [Identity], fates: [Fate]) -> Bool {
  fates.size == previous.stations.size and every entry, fate in fates {
    every signal, each in found {
      if fate is :merged(heir) and heir < found.size and each.ids == found[heir].ids {
        any lower, station in previous.stations {
          fates[lower] == :kept(signal)
            and station.ids == previous.stations[entry].ids
            and station.number < previous.stations[entry].number
        }
      }
    }
  }
}

// A recognized station keeps its lowest number, and that's where each number that's gone leads.
pub spec fn merges_into_lowest(previous: ChannelList, fates: [Fate]) -> Bool {
  fates.size == previous.stations.size and every entry, was in previous.stations {
    if fates[entry] is :merged(signal) {
      any lowest, station in previous.stations {
        fates[lowest] == :kept(signal)
          and station.ids == was.ids
          and every other in previous.stations {
            other.ids != was.ids or station.number <= other.number
          }
      }
    }
  }
}

spec fn are_one_edition(a: Identity, b: Identity) -> Bool {
  a.region == b.region and a.whole_name == b.whole_name
}

// If an entry's edition is still on the air, the entry leads to it, on its own number or its
// station's lowest. The exception is when lower numbers had that edition too, and lead to each of
// its signals.
pub spec fn keeps_editions(
  previous: ChannelList,
  known: [Identity],
  found: [Identity],
  fates: [Fate],
) -> Bool {
  known.size == previous.stations.size and fates.size == known.size and every entry, was in known {
    every signal, now in found {
      if identity.has_become(known, was.ids, found, now.ids) and are_one_edition(was, now) {
        (fates[entry].signal() is some(heir)
            and heir < found.size
            and are_one_edition(was, found[heir]))
          or any lower, other in known {
            fates[lower].signal() == signal
              and other.ids == was.ids
              and are_one_edition(was, other)
              and previous.stations[lower].number < previous.stations[entry].number
          }
      }
    }
  }
}

// The two stations share a name, and neither was recognized.
pub spec fn may_be(known: [Identity], was: Identity, found: [Identity], now: Identity) -> Bool {
  was.name is not none
    and was.name == now.name
    and (every other: Ids { not identity.has_become(known, was.ids, found, other) })
    and (every other: Ids { not identity.has_become(known, other, found, now.ids) })
}

// The doubts pair each entry with just the signals that it may be.
pub spec fn lists_doubts(known: [Identity], found: [Identity], doubts: [Doubt]) -> Bool {
  (every doubt in doubts { is_real(doubt, known, found) }) and every entry, was in known {
    every signal, now in found {
      if may_be(known, was, found, now) {
        any doubt in doubts { doubt.entries.has(entry) and doubt.signals.has(signal) }
      }
    }
  }
}

spec fn is_real(doubt: Doubt, known: [Identity], found: [Identity]) -> Bool {
  doubt.signals.size > 0 and every entry in doubt.entries {
    every signal in doubt.signals {
      entry < known.size
        and signal < found.size
        and may_be(known, known[entry], found, found[signal])
    }
  }
}

// An entry is uncertain just if there's a signal that it may be.
pub spec fn tells_doubt_from_loss(known: [Identity], found: [Identity], fates: [Fate]) -> Bool {
  fates.size == known.size and every entry, was in known {
    (fates[entry] == :uncertain) == any now in found { may_be(known, was, found, now) }
  }
}

// `order` has each position below `count` once.
spec fn is_order_of(order: [Size], count: Int) -> Bool {
  (every at in order { at < count })
    and (every at in 0..count { order.has(at) })
    and order.all_distinct(at => at)
}

// The two lists, and what has been recognized in them.
type Matcher {
  known: List<Identity>,
  found: List<Identity>,
  successor_of: Map<Ids, Ids>,
  recognized: Set<Ids>,    // The scan's stations that succeed an old one.
  entries: List<Size>,     // In channel order.
  signals: List<Size>,     // In the scan's channel order.
  best_first: List<Size>,  // The signals by quality, and then in that order.
}
  claim is_order_of(@entries, @known.size)
  claim is_order_of(@signals, @found.size) and is_order_of(@best_first, @found.size)
  claim every was, now in @successor_of {
    identity.has_become(@known, was, @found, now) and @recognized.has(now)
  }
  claim every was in @known {
    every now in @found {
      if identity.has_become(@known, was.ids, @found, now.ids) {
        @successor_of.get(was.ids) == now.ids
      }
    }
  }
  claim every ids in @recognized {
    any _, now in @successor_of { now == ids }
  }

pub fn match_lists(previous: ChannelList, scan: ChannelList) -> Matching {
  claim result.fates.size == previous.stations.size
  claim has_distinct_heirs(result.fates)
  claim identity.are_faithful(result.known, result.found, previous, scan)
  claim follows_stations(result.known, result.found, result.fates)
  claim merges_only_if_short(previous, result.found, result.fates)
  claim merges_into_lowest(previous, result.fates)
  claim keeps_editions(previous, result.known, result.found, result.fates)
  claim lists_doubts(result.known, result.found, result.doubts)
  claim tells_doubt_from_loss(result.known, result.found, result.fates)

  Identities { known, found } = identity.identify(previous, scan)
  successor_of = identity.successors(known, found)
  signals = scan.in_channel_order()
  matcher = Matcher {
    known,
    found,
    successor_of,
    recognized: Set.of(successor_of.values()),
    entries: previous.in_channel_order(),
    signals,
    best_first: signals.sorted_by(signal => -scan.frequency_of(scan.stations[signal]).quality),
  }

  heirs = matcher.choose_heirs()
  doubts = matcher.doubts()
  fates = matcher.fates(heirs, doubts)
  prove every later in 0..matcher.entries.size {
    every earlier in 0..later {
      previous.stations[matcher.entries[earlier]].number
        < previous.stations[matcher.entries[later]].number
    }
  }

  prove every ours in matcher.known {
    every theirs in matcher.known {
      if matcher.successor_of.get(ours.ids) is some(ids)
          and matcher.successor_of.get(theirs.ids) == ids {
        ours.ids == theirs.ids
      }
    }
  }

  prove every _, now in matcher.successor_of { identity.has_station(matcher.found, now) }
  prove every entry, heir in heirs {
    every signal, each in matcher.found {
      if heir is none and matcher.successor_of.get(matcher.known[entry].ids) == each.ids {
        any lower, station in previous.stations {
          heirs[lower] == signal
            and matcher.known[lower].ids == matcher.known[entry].ids
            and station.number < previous.stations[entry].number
        }
      }
    }
  }

  roles = matcher.roles(heirs)
  Matching { known: matcher.known, found: matcher.found, fates, roles, doubts }
}

// An entry, and its station's identifiers in the scan.
type Claimant = (Size, Ids)

// Returns the entries that get a signal, each with its station's identifiers in the scan. If a
// station has more entries than signals, these are the ones with the lowest numbers.
fn Matcher.claimants(self) -> List<Claimant> {
  claim every each in result {
    each.0 < @known.size and @successor_of.get(@known[each.0].ids) == each.1
  }

  claim result.all_distinct(each => each.0)
  claim every ids: Ids { claimant_count(result, ids) <= signal_count(@found, ids) }
  claim every place, entry in @entries {
    if @successor_of.get(@known[entry].ids) is some(ids) and not result.has((entry, ids)) {
      claimant_count(result, ids) == signal_count(@found, ids) and every each in result {
        if each.1 == ids { @entries[..place].has(each.0) }
      }
    }
  }

  var signals_left = Map<Ids, Int>(), claimants = List<Claimant>()
  for at, each in @found {
    invariant every ids: Ids {
      (signals_left.get(ids) else 0) == range_list(0, at).count(signal => @found[signal].ids == ids)
    }

    signals_left.increment(each.ids)
  }

  for at, entry in @entries {
    invariant every ids: Ids {
      0 <= (signals_left.get(ids) else 0)
        and (signals_left.get(ids) else 0) + claimant_count(claimants, ids)
          == signal_count(@found, ids)
    }

    invariant every each in claimants {
      @entries[..at].has(each.0) and @successor_of.get(@known[each.0].ids) == each.1
    }

    invariant claimants.all_distinct(each => each.0)
    invariant every place in 0..at {
      if @successor_of.get(@known[@entries[place]].ids) is some(ids)
          and not claimants.has((@entries[place], ids)) {
        (signals_left.get(ids) else 0) == 0 and every each in claimants {
          if each.1 == ids { @entries[..place].has(each.0) }
        }
      }
    }

    successor = @successor_of.get(@known[entry].ids) else continue
    if signals_left[successor] == 0 { continue }
    signals_left[successor] -= 1
    claimants.push((entry, successor))
  }

  claimants
}

// How much a duplicate has in common with an entry, from the most to the least. The region counts
// for more than the quality, since another region's edition has other programs.
type Likeness = whole_name_and_region | name_and_region | region | station

type Traits = (Ids, u16?, Tag?)

fn Likeness.traits(self, station: Ids, each: Identity) -> Traits {
  match self {
    :whole_name_and_region => (station, each.region, each.whole_name)
    :name_and_region => (station, each.region, each.name)
    :region => (station, each.region, none)
    :station => (station, none, none)
  }
}

// Each heir is a signal of the station that its entry has become.
spec fn Matcher.are_successors(self, heirs: [Size?]) -> Bool {
  heirs.size == @known.size and every entry, heir in heirs {
    if heir is some(signal) {
      signal < @found.size and @successor_of.get(@known[entry].ids) == @found[signal].ids
    }
  }
}

// A recognized entry has an heir, unless its station's signals all went to earlier entries.
spec fn Matcher.leaves_none_waiting(self, heirs: [Size?]) -> Bool {
  heirs.size == @known.size and every place, entry in @entries {
    every signal, each in @found {
      if heirs[entry] is none and @successor_of.get(@known[entry].ids) == each.ids {
        any earlier in 0..place { heirs[@entries[earlier]] == signal }
      }
    }
  }
}

// Returns the signal, if any, that takes over each entry's number. Every entry tries for a close
// likeness before any settles for less, so that none takes the edition that belongs on another
// number.
fn Matcher.choose_heirs(self) -> List<Size?> {
  claim result.size == @known.size and has_no_repeats(result)
  claim @are_successors(result) and @leaves_none_waiting(result)

  var heirs = List<Size?>(), taken = Set<Size>()
  heirs.grow_to(@known.size, none)
  claimants = @claimants()
  for round, likeness in Likeness.all {
    invariant has_no_repeats(heirs) and every heir in heirs {
      if heir is some(signal) { taken.has(signal) }
    }

    invariant heirs.size == @known.size and is_shared_out(@found, claimants, heirs, taken)
    invariant if round == Likeness.all.size {
      every each in claimants { heirs[each.0] is not none }
    }

    var offers = @best_first.reversed()
      .group_by(signal => { likeness.traits(@found[signal].ids, @found[signal]) })

    for at, (entry, successor) in claimants {
      invariant has_no_repeats(heirs) and every heir in heirs {
        if heir is some(signal) { taken.has(signal) }
      }

      invariant heirs.size == @known.size and is_shared_out(@found, claimants, heirs, taken)
      invariant every traits, group in offers {
        every signal in group { signal < @found.size and @found[signal].ids == traits.0 }
      }

      invariant if likeness == :station {
        every signal, each in @found {
          taken.has(signal)
            or (offers.get((each.ids, none, none)) is some(group) and group.has(signal))
        }
      }

      invariant if likeness == :station {
        every each in claimants[..at] { heirs[each.0] is not none }
      }

      if heirs[entry] is not none { continue }
      prove is_waiting(claimants[at], heirs, successor)
      prove claimants.count(each => is_waiting(each, heirs, successor)) > 0
      prove free_count(@found, taken, successor) > 0
      prove any signal in 0..@found.size {
        @found[signal].ids == successor and not taken.has(signal)
      }

      edit offered = offers.get(likeness.traits(successor, @known[entry])) else continue
      spec heirs_before = heirs
      spec taken_before = taken
      heirs[entry] = take_last_free(edit offered, edit taken)
      proof share_one(@found, claimants, at, heirs_before, taken_before, heirs[entry], taken)
    }
  }

  prove every ids: Ids { claimants.count(each => is_waiting(each, heirs, ids)) == 0 }
  prove every signal, each in @found {
    if claimant_count(claimants, each.ids) == signal_count(@found, each.ids) { taken.has(signal) }
  } by {
    prove free_count(@found, taken, each.ids) == 0
  }

  heirs
}

fn take_last_free(edit offered: List<Size>, edit taken: Set<Size>) -> Size? {
  claim if result is some(signal) { taken.has(signal) and not (old taken).has(signal) }
  claim every signal: Size {
    taken.has(signal) == ((old taken).has(signal) or result == signal)
  }

  claim if result is some(signal) { (old offered).has(signal) } else { offered.is_empty() }
  claim every signal in offered { (old offered).has(signal) }
  claim every signal in old offered { offered.has(signal) or taken.has(signal) }

  while offered.pop() is some(signal) {
    if taken.add(signal) { return signal }
  }

  none
}

fn Matcher.doubts(self) -> List<Doubt> {
  claim lists_doubts(@known, @found, result)

  missing = @entries.filter(entry => not @successor_of.has(@known[entry].ids))
  unfamiliar = @signals.filter(signal => not @recognized.has(@found[signal].ids))
  signals_named = unfamiliar.group_by(signal => @found[signal].name)

  entries_named = missing.group_by(entry => @known[entry].name)
  prove every entry, was in @known { missing.has(entry) == not @successor_of.has(was.ids) }
  prove every signal, now in @found { unfamiliar.has(signal) == not @recognized.has(now.ids) }
  prove every was in @known {
    @successor_of.has(was.ids)
      == any other: Ids { identity.has_become(@known, was.ids, @found, other) }
  }

  prove every now in @found {
    @recognized.has(now.ids)
      == any other: Ids { identity.has_become(@known, other, @found, now.ids) }
  }

  prove every entry, was in @known {
    every signal, now in @found {
      may_be(@known, was, @found, now)
        == (was.name is not none
          and was.name == now.name
          and missing.has(entry)
          and unfamiliar.has(signal))
    }
  }

  prove every name, group in entries_named {
    every entry in group {
      missing.has(entry) and entry < @known.size and @known[entry].name == name
    }
  }

  prove every name, group in signals_named {
    every signal in group {
      unfamiliar.has(signal) and signal < @found.size and @found[signal].name == name
    }
  }

  prove every entry in missing {
    entries_named.get(@known[entry].name) is some(group) and group.has(entry)
  }

  prove every signal in unfamiliar {
    signals_named.get(@found[signal].name) is some(group) and group.has(signal)
  }

  var doubts = List<Doubt>()
  for name, entries in entries_named {
    invariant every doubt in doubts { is_real(doubt, @known, @found) }
    invariant every entry, was in @known {
      every signal, now in @found {
        if may_be(@known, was, @found, now) and not _rest.has(was.name) {
          any doubt in doubts { doubt.entries.has(entry) and doubt.signals.has(signal) }
        }
      }
    }

    if name is none { continue }
    doubts.push(Doubt { entries, signals: signals_named.get(name) else continue })
  }

  doubts
}

fn Matcher.fates(self, heirs: [Size?], doubts: [Doubt]) -> List<Fate> {
  proved require heirs.size == @known.size
  claim result.size == heirs.size
  claim every entry, fate in result {
    match fate {
      :kept(signal) => heirs[entry] == signal
      :merged(signal) => heirs[entry] is none
        and any other, each in @known { each.ids == @known[entry].ids and heirs[other] == signal }
      :uncertain | :vanished => every other, each in @known {
        each.ids != @known[entry].ids or heirs[other] is none
      }
    }
  }

  claim every entry, fate in result {
    if fate is :uncertain | :vanished {
      (fate == :uncertain) == any doubt in doubts { doubt.entries.has(entry) }
    }
  }

  in_doubt = Set.of(doubts.flat_map(doubt => doubt.entries))
  var first_heirs = Map<Ids, Size>()
  for at, entry in reverse @entries {
    invariant every ids, signal in first_heirs {
      any other, each in @known { each.ids == ids and heirs[other] == signal }
    }

    invariant every later in at..@entries.size {
      heirs[@entries[later]] is none or first_heirs.has(@known[@entries[later]].ids)
    }

    first_heirs[@known[entry].ids] = heirs[entry] else continue
  }

  List.filled_by(heirs.size, entry => {
    if heirs[entry] is some(signal) { return Fate.kept(signal) }
    if first_heirs.get(@known[entry].ids) is some(signal) { return :merged(signal) }
    if in_doubt.has(entry) { :uncertain } else { :vanished }
  })
}

fn Matcher.roles(self, heirs: [Size?]) -> List<Role> {
  var roles = List.filled(@found.size, Role.spare), seen = copy @recognized
  for signal in @best_first {
    if seen.add(@found[signal].ids) { roles[signal] = :arrival }
  }

  for heir in heirs { roles[heir else continue] = :heir }
  roles
}
