// Decides which signals of the scan are locked. This casts a wider net than matching does, since a
// lock too many costs the owner a PIN, and a lock too few may go unnoticed.
part rules/locks

import ./channels { ChannelList, Ids, Station }
import ./choices { Choice }
import ./doubts { Doubt, lists_doubts, may_be }
import ./identity { Identity, Label }
import ./matching { Fate, Matching }
import ./names { Tag, Tags }
import ./slices

// Returns whether each of the scan's stations would be locked without choices.
pub fn carry(previous: ChannelList, scan: ChannelList, matches: Matching) -> List<Bool> {
  proved require matches.fates.size == previous.stations.size
  proved require identity.have_ids_and_regions(matches.known, previous.stations)
  proved require matches.found.size == scan.stations.size
  proved require matching.are_leads(matches, scan) and matches.verdicts.is_empty()
  proved require matching.follows_stations(matches.leads, matches.found, matches.fates)
  proved require lists_doubts(matches.known, matches.found, matches.doubts)
  claim result.size == scan.stations.size
  claim are_enough(result, previous, scan, matches)
  claim are_all_needed(result, previous, scan, matches)

  claim every signal, station in scan.stations {
    if station.is_locked { result[signal] }
  }

  claim every entry, station in previous.stations {
    every signal in 0..result.size {
      if station.is_locked and matches.fates[entry].signal() == signal { result[signal] }
    }
  }

  (known, found) = (matches.known, matches.found)
  locked = LockedStations(previous, known)
  unlocked = UnlockedEditions(known, locked.ids)
  recognized = List.filled_by(found.size, signal => {
    scan.stations[signal].is_locked or locked.cover(found[signal], unlocked)
  })

  prove every now in found {
    locked.cover(now, unlocked) == any was in known {
      has_lock(previous.stations, was.ids) and resembles(was, known, now)
    }
  }

  follow_matches(recognized, previous, found, matches)
}

// Adds to `locked` each station that a locked one leads to or may be, and then all duplicates.
// `found` says which those are. It comes from the matching without choices, whichever `matches` is.
pub fn follow_matches(
  locked: [Bool],
  previous: ChannelList,
  found: [Identity],
  matches: Matching,
) -> List<Bool> {
  proved require identity.have_ids_and_regions(matches.known, previous.stations)
  proved require matches.fates.size == matches.known.size
  proved require locked.size == found.size and matches.found.size == found.size
  proved require every signal, now in found { now.ids == matches.found[signal].ids }
  proved require matching.follows_stations(matches.leads, matches.found, matches.fates)
  proved require lists_doubts(matches.known, matches.found, matches.doubts)
  claim is_within(locked, result) and leaves_no_duplicate(result, found)
  claim follow_numbers(result, previous, matches)
  claim every other: List<Bool> {
    if is_within(locked, other)
        and leaves_no_duplicate(other, found)
        and follow_numbers(other, previous, matches) {
      is_within(result, other)
    }
  }

  with_lock = locked_ids(previous)
  (heirs, suspects) = (heirs_of(with_lock, matches), suspects_of(with_lock, matches))
  inherited = List.filled_by(locked.size, signal => {
    locked[signal] or heirs.has(signal) or suspects.has(signal)
  })

  prove every signal, now in matches.found {
    if heirs.has(signal) or suspects.has(signal) {
      any entry, was in matches.known {
        with_lock.has(was.ids)
          and (matches.leads[entry] == now.ids or may_be(matches.known, was, matches.found, now))
      }
    }
  }

  prove every other: List<Bool> {
    if is_within(locked, other) and follow_numbers(other, previous, matches) {
      is_within(inherited, other)
    }
  }

  prove every entry, was in matches.known {
    if with_lock.has(was.ids) and matches.leads[entry] is some(lead) {
      matches.fates[entry].signal() is some(heir)
        and heir < found.size
        and inherited[heir]
        and found[heir].ids == lead
    }
  }

  prove every was in matches.known {
    every signal, now in matches.found {
      if with_lock.has(was.ids) and may_be(matches.known, was, matches.found, now) {
        inherited[signal]
      }
    }
  }

  spread(inherited, found)
}

fn locked_ids(previous: ChannelList) -> Set<Ids> {
  claim every ids: Ids { result.has(ids) == has_lock(previous.stations, ids) }

  Set.of(previous.stations.filter_map(was => if was.is_locked { was.ids } else { none }))
}

// Returns the signals that these stations' numbers lead to.
fn heirs_of(stations: Set<Ids>, matches: Matching) -> Set<Size> {
  proved require matches.fates.size == matches.known.size
  claim every signal: Size {
    result.has(signal) == any entry, was in matches.known {
      stations.has(was.ids) and matches.fates[entry].signal() == signal
    }
  }

  var heirs = Set<Size>()
  for entry, was in matches.known {
    invariant every signal: Size {
      heirs.has(signal) == any earlier in 0..entry {
        stations.has(matches.known[earlier].ids) and matches.fates[earlier].signal() == signal
      }
    }

    if stations.has(was.ids) { heirs.add(matches.fates[entry].signal() else continue) }
  }

  heirs
}

spec fn is_suspect(signal: Size, stations: Set<Ids>, known: [Identity], doubts: [Doubt]) -> Bool {
  any doubt in doubts {
    doubt.signals.has(signal)
      and any entry in doubt.entries { entry < known.size and stations.has(known[entry].ids) }
  }
}

// Returns the signals that these stations may have become. The exception for an edition that was
// left unlocked doesn't apply, since nobody knows which edition these are.
fn suspects_of(stations: Set<Ids>, matches: Matching) -> Set<Size> {
  claim every signal: Size {
    result.has(signal) == is_suspect(signal, stations, matches.known, matches.doubts)
  }

  var suspects = Set<Size>()
  for at, doubt in matches.doubts {
    invariant every signal: Size {
      suspects.has(signal) == is_suspect(signal, stations, matches.known, matches.doubts[..at])
    }

    if doubt.entries.any(entry => stations.has(matches.known[entry].ids)) {
      suspects.extend(doubt.signals)
    }
  }

  suspects
}

// What the locked stations of the old list can be recognized by.
type LockedStations { ids: Set<Ids>, names: Set<Tag> = Set(), labels: Set<Label> = Set() }

// It has the names and labels of the locked ones among these, and no others.
spec fn LockedStations.remember(self, known: [Identity]) -> Bool {
  (every name: Tag {
    @names.has(name) == any was in known { @ids.has(was.ids) and was.name.loose == name }
  })
    and every label: Label {
      @labels.has(label) == any was in known { @ids.has(was.ids) and was.label() == label }
    }
}

fn LockedStations.new(previous: ChannelList, known: [Identity]) -> LockedStations {
  claim every ids: Ids { result.ids.has(ids) == has_lock(previous.stations, ids) }
  claim result.remember(known)

  var locked = LockedStations { ids: locked_ids(previous) }
  for entry, was in known {
    invariant locked.remember(known[..entry])

    if not locked.ids.has(was.ids) { continue }
    label = was.label() else continue
    locked.names.add(label.0)
    locked.labels.add(label)
  }

  locked
}

// Another region's edition is locked too, unless the owner had it and left it unlocked.
fn LockedStations.cover(self, now: Identity, unlocked: UnlockedEditions) -> Bool {
  if @ids.has(now.ids) { return true }
  label = now.label() else return false
  @labels.has(label) or (@names.has(label.0) and not unlocked.include(label, now.name))
}

// The label of each edition that the owner left unlocked, with each of its two spellings.
type UnlockedEditions { wholes: Set<(Label, Tag?)> = Set(), starts: Set<(Label, Tag?)> = Set() }

// It has those of these editions that aren't `locked`, and no others.
spec fn UnlockedEditions.remember(self, known: [Identity], locked: Set<Ids>) -> Bool {
  (every whole: (Label, Tag?) {
    @wholes.has(whole) == any was in known {
      not locked.has(was.ids) and was.label() == whole.0 and was.name.whole_spelling == whole.1
    }
  })
    and every start: (Label, Tag?) {
      @starts.has(start) == any was in known {
        not locked.has(was.ids) and was.label() == start.0 and was.name.start_spelling == start.1
      }
    }
}

fn UnlockedEditions.new(known: [Identity], locked: Set<Ids>) -> UnlockedEditions {
  claim result.remember(known, locked)

  var unlocked = UnlockedEditions {}
  for entry, was in known {
    invariant unlocked.remember(known[..entry], locked)

    if locked.has(was.ids) { continue }
    label = was.label() else continue
    unlocked.wholes.add((label, was.name.whole_spelling))
    unlocked.starts.add((label, was.name.start_spelling))
  }

  unlocked
}

fn UnlockedEditions.include(self, label: Label, name: Tags) -> Bool {
  @wholes.has((label, name.whole_spelling))
    or (name.start_spelling is not none and @starts.has((label, name.start_spelling)))
}

// Locks the duplicates of each locked signal, and then theirs.
fn spread(inherited: [Bool], found: [Identity]) -> List<Bool> {
  require inherited.size == found.size
  claim leaves_no_duplicate(result, found)
  claim every signal, is_locked in inherited {
    if is_locked { result[signal] }
  }

  claim every other: List<Bool> {
    if leaves_no_duplicate(other, found) and is_within(inherited, other) {
      is_within(result, other)
    }
  }

  signals = slices.positions(found)
  var locked = copy inherited, pending = signals.filter(signal => inherited[signal])

  // A group is removed when it's locked, so that each is visited once.
  var by_ids = signals.group_by(signal => found[signal].ids)
  var by_label = signals.group_by(signal => found[signal].label())
  while pending.pop() is some(signal) {
    invariant locked.size == found.size
    invariant every at in 0..found.size {
      if inherited[at] { locked[at] }
    }

    invariant every at in 0..found.size {
      locked[at] or (by_ids.get(found[at].ids) is some(group) and group.has(at))
    }

    invariant every at in 0..found.size {
      locked[at] or (by_label.get(found[at].label()) is some(group) and group.has(at))
    }

    invariant every at in 0..found.size {
      if locked[at] and not pending.has(at) {
        not by_ids.has(found[at].ids)
          and (found[at].label() is none or not by_label.has(found[at].label()))
      }
    }

    invariant every at in pending { at < found.size and locked[at] }
    invariant every ids, group in by_ids {
      every at in group { at < found.size and found[at].ids == ids }
    }

    invariant every label, group in by_label {
      every at in group { at < found.size and found[at].label() == label }
    }

    invariant every other: List<Bool> {
      if leaves_no_duplicate(other, found) and is_within(inherited, other) {
        is_within(locked, other)
      }
    }

    if by_ids.swap_remove(found[signal].ids) is some(group) {
      lock(group, edit locked, edit pending)
    }

    label = found[signal].label() else continue
    if by_label.swap_remove(label) is some(group) { lock(group, edit locked, edit pending) }
  }

  locked
}

fn lock(group: [Size], edit locked: List<Bool>, edit pending: List<Size>) {
  claim locked.size == old locked.size
  claim every at in 0..locked.size { locked[at] == ((old locked)[at] or group.has(at)) }
  claim every at in 0..locked.size {
    if (old pending).has(at) or locked[at] != (old locked)[at] { pending.has(at) }
  }

  claim every at in pending { (old pending).has(at) or group.has(at) }

  for signal in group {
    if not locked[signal] { pending.push(signal) }
    locked[signal] = true
  }
}
