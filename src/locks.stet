// Decides which signals of the scan are locked. This casts a wider net than matching does, since a
// lock too many costs the owner a PIN, and a lock too few may go unnoticed.
import ./channels { ChannelList, Ids, Station }
import ./doubts { Doubt, lists_doubts, may_be }
import ./identity { Identity, Label }
import ./matching { Fate, Matching }
import ./names { Tag }
import ./slices

// Two signals that a viewer would take for the same station.
spec fn are_duplicates(a: Identity, b: Identity) -> Bool {
  a.ids == b.ids
    or (a.name.loose is not none and a.name.loose == b.name.loose and a.region == b.region)
}

// No locked signal has an unlocked duplicate.
spec fn leaves_no_duplicate(locked: [Bool], found: [Identity]) -> Bool {
  locked.size == found.size and every a in 0..found.size {
    every b in 0..found.size {
      if locked[a] and are_duplicates(found[a], found[b]) { locked[b] }
    }
  }
}

// Every duplicate of a station that was locked, or is now, is locked.
pub spec fn locks_duplicates(
  was_locked: [Bool],
  known: [Identity],
  locked: [Bool],
  found: [Identity],
) -> Bool {
  was_locked.size == known.size
    and leaves_no_duplicate(locked, found)
    and every entry in 0..known.size {
      every signal in 0..found.size {
        if was_locked[entry] and are_duplicates(known[entry], found[signal]) { locked[signal] }
      }
    }
}

// A lock on any one of a station's numbers counts for the whole station.
pub spec fn has_lock(stations: [Station], ids: Ids) -> Bool {
  any station in stations { station.ids == ids and station.is_locked }
}

// The rule by which an old station's lock goes to a signal.
spec fn inherits_lock(
  old_stations: [Station],
  known: [Identity],
  found: [Identity],
  now: Identity,
) -> Bool {
  any was in known {
    has_lock(old_stations, was.ids) and hands_on(was, known, found, now)
  }
}

spec fn hands_on(was: Identity, known: [Identity], found: [Identity], now: Identity) -> Bool {
  identity.has_become(known, was.ids, found, now.ids)
    or are_duplicates(was, now)
    or (was.name.loose is not none
      and was.name.loose == now.name.loose
      and not has_edition(known, now))
    or may_be(known, was, found, now)
}

// This takes a lock away, so it's not enough that the cut may hide a difference between the names.
pub spec fn has_edition(known: [Identity], now: Identity) -> Bool {
  any was in known {
    was.region == now.region and was.name.share_whole_or_start_spelling(now.name)
  }
}

// These locks cover the scan's own, those that are inherited, and all their duplicates.
pub spec fn are_enough(
  locked: [Bool],
  previous: ChannelList,
  scan: ChannelList,
  matches: Matching,
) -> Bool {
  scan.stations.size == locked.size
    and leaves_no_duplicate(locked, matches.found)
    and every signal, now in matches.found {
      if scan.stations[signal].is_locked
          or inherits_lock(previous.stations, matches.known, matches.found, now) {
        locked[signal]
      }
    }
}

// Nothing is locked without cause: any locks that are enough include all of these.
pub spec fn are_all_needed(
  locked: [Bool],
  previous: ChannelList,
  scan: ChannelList,
  matches: Matching,
) -> Bool {
  every other: List<Bool> {
    if are_enough(other, previous, scan, matches) { is_within(locked, other) }
  }
}

pub spec fn is_within(fewer: [Bool], more: [Bool]) -> Bool {
  fewer.size == more.size and every at, is_locked in fewer {
    if is_locked { more[at] }
  }
}

// A locked station's lock is on each station that any of its numbers leads to or may be.
pub spec fn follow_numbers(locked: [Bool], previous: ChannelList, matches: Matching) -> Bool {
  matches.leads.size == matches.known.size
    and locked.size == matches.found.size
    and every entry, was in matches.known {
      every signal, now in matches.found {
        if has_lock(previous.stations, was.ids)
            and (matches.leads[entry] == now.ids
              or may_be(matches.known, was, matches.found, now)) {
          locked[signal]
        }
      }
    }
}

// Choices lock nothing else: any locks that are enough for the `unaided` matching, which has no
// choices, and that follow the numbers include all of these.
pub spec fn add_only_needed(
  locked: [Bool],
  previous: ChannelList,
  scan: ChannelList,
  unaided: Matching,
  matches: Matching,
) -> Bool {
  every other: List<Bool> {
    if are_enough(other, previous, scan, unaided) and follow_numbers(other, previous, matches) {
      is_within(locked, other)
    }
  }
}

// Returns whether each of the scan's stations would be locked without choices.
pub fn carry(previous: ChannelList, scan: ChannelList, matches: Matching) -> List<Bool> {
  proved require matches.fates.size == previous.stations.size
  proved require identity.have_ids_and_regions(matches.known, previous.stations)
  proved require matches.found.size == scan.stations.size
  proved require matching.are_leads(matches, scan) and matches.verdicts.is_empty()
  proved require matching.follows_stations(matches.leads, matches.found, matches.fates)
  proved require lists_doubts(matches.known, matches.found, matches.doubts)
  claim result.size == scan.stations.size
  claim are_enough(result, previous, scan, matches)
  claim are_all_needed(result, previous, scan, matches)
  claim locks_duplicates(
    previous.stations.map(station => station.is_locked),
    matches.known,
    result,
    matches.found,
  )

  claim every signal, station in scan.stations {
    if station.is_locked { result[signal] }
  }

  claim every entry, station in previous.stations {
    every signal in 0..result.size {
      if station.is_locked and matches.fates[entry].signal() == signal { result[signal] }
    }
  }

  found = matches.found
  old_locks = OldLocks(previous, matches.known, matches.fates)
  suspects = old_locks.suspects(matches.known, matches.doubts)
  inherited = List.filled_by(found.size, signal => {
    scan.stations[signal].is_locked
      or old_locks.cover(signal, found[signal])
      or suspects.has(signal)
  })

  prove every signal, now in found {
    if old_locks.cover(signal, now) or suspects.has(signal) {
      any was in matches.known {
        old_locks.ids.has(was.ids) and hands_on(was, matches.known, found, now)
      }
    }
  }

  prove every signal, now in found {
    if inherited[signal] {
      scan.stations[signal].is_locked or inherits_lock(previous.stations, matches.known, found, now)
    }
  }

  spec known = matches.known
  prove every entry, was in known {
    every now in found {
      if old_locks.ids.has(was.ids) and identity.has_become(known, was.ids, found, now.ids) {
        matches.fates[entry].signal() is some(heir)
          and heir < found.size
          and inherited[heir]
          and found[heir].ids == now.ids
      }
    }
  }

  prove every was in known {
    every signal, now in found {
      if old_locks.ids.has(was.ids)
          and (are_duplicates(was, now)
            or (was.name.loose is not none
              and was.name.loose == now.name.loose
              and not has_edition(known, now))) {
        inherited[signal]
      }
    }
  }

  prove every was in known {
    every signal, now in found {
      if old_locks.ids.has(was.ids) and may_be(known, was, found, now) { inherited[signal] }
    }
  }

  // Of a station that was matched by name, only the chosen signal inherits the lock directly.
  prove every now in found {
    if inherits_lock(previous.stations, matches.known, found, now) {
      any signal, each in found { inherited[signal] and each.ids == now.ids }
    }
  }

  spread(inherited, found)
}

// Adds to the locks that there would be without choices. `matches` is the matching with them.
pub fn follow_choices(
  locked: [Bool],
  previous: ChannelList,
  found: [Identity],
  matches: Matching,
) -> List<Bool> {
  proved require identity.have_ids_and_regions(matches.known, previous.stations)
  proved require matches.fates.size == matches.known.size
  proved require locked.size == found.size and matches.found.size == found.size
  proved require every signal, now in found { now.ids == matches.found[signal].ids }
  proved require matching.follows_stations(matches.leads, matches.found, matches.fates)
  proved require lists_doubts(matches.known, matches.found, matches.doubts)
  claim is_within(locked, result) and leaves_no_duplicate(result, found)
  claim follow_numbers(result, previous, matches)
  claim every other: List<Bool> {
    if is_within(locked, other)
        and leaves_no_duplicate(other, found)
        and follow_numbers(other, previous, matches) {
      is_within(result, other)
    }
  }

  old_locks = OldLocks(previous, matches.known, matches.fates)
  suspects = old_locks.suspects(matches.known, matches.doubts)
  inherited = List.filled_by(locked.size, signal => {
    locked[signal] or old_locks.signals.has(signal) or suspects.has(signal)
  })

  prove every signal, now in matches.found {
    if old_locks.signals.has(signal) or suspects.has(signal) {
      any entry, was in matches.known {
        old_locks.ids.has(was.ids)
          and (matches.leads[entry] == now.ids or may_be(matches.known, was, matches.found, now))
      }
    }
  }

  prove every other: List<Bool> {
    if is_within(locked, other) and follow_numbers(other, previous, matches) {
      is_within(inherited, other)
    }
  }

  prove every entry, was in matches.known {
    if old_locks.ids.has(was.ids) and matches.leads[entry] is some(lead) {
      matches.fates[entry].signal() is some(heir)
        and heir < found.size
        and inherited[heir]
        and found[heir].ids == lead
    }
  }

  prove every was in matches.known {
    every signal, now in matches.found {
      if old_locks.ids.has(was.ids) and may_be(matches.known, was, matches.found, now) {
        inherited[signal]
      }
    }
  }

  spread(inherited, found)
}

// What the locked stations of the old list can be recognized by.
type OldLocks {
  ids: Set<Ids>,
  signals: Set<Size> = Set(),
  names: Set<Tag> = Set(),
  labels: Set<Label> = Set(),
  // The label of each edition that was left unlocked, with its whole name, and with its start.
  unlocked_names: Set<(Label, Tag?)> = Set(),
  unlocked_starts: Set<(Label, Tag?)> = Set(),
}

// These are the marks of the first `count` entries, and of no others.
spec fn OldLocks.remember(
  self,
  stations: [Station],
  known: [Identity],
  fates: [Fate],
  count: Int,
) -> Bool {
  known.size == fates.size
    and count <= known.size
    and (every ids: Ids { @ids.has(ids) == has_lock(stations, ids) })
    and (every signal: Size {
      @signals.has(signal)
        == any at in 0..count { @ids.has(known[at].ids) and fates[at].signal() == signal }
    })
    and (every name: Tag {
      @names.has(name)
        == any at in 0..count { @ids.has(known[at].ids) and known[at].name.loose == name }
    })
    and (every label: Label {
      @labels.has(label)
        == any at in 0..count { @ids.has(known[at].ids) and known[at].label() == label }
    })
    and (every name: (Label, Tag?) {
      @unlocked_names.has(name) == any at in 0..count {
        not @ids.has(known[at].ids)
          and known[at].label() == name.0
          and known[at].name.whole_spelling == name.1
      }
    })
    and every start: (Label, Tag?) {
      @unlocked_starts.has(start) == any at in 0..count {
        not @ids.has(known[at].ids)
          and known[at].label() == start.0
          and known[at].name.start_spelling == start.1
      }
    }
}

fn OldLocks.new(previous: ChannelList, known: [Identity], fates: [Fate]) -> OldLocks {
  proved require fates.size == known.size
  claim result.remember(previous.stations, known, fates, known.size)

  locked = previous.stations.filter(station => station.is_locked)
  var locks = OldLocks { ids: Set.of(locked.map(station => station.ids)) }
  for entry, each in known {
    invariant locks.remember(previous.stations, known, fates, entry)

    if locks.ids.has(each.ids) {
      if fates[entry].signal() is some(signal) { locks.signals.add(signal) }
      locks.names.add(each.name.loose else continue)
      locks.labels.add(each.label() else continue)
    } else {
      label = each.label() else continue
      locks.unlocked_names.add((label, each.name.whole_spelling))
      locks.unlocked_starts.add((label, each.name.start_spelling))
    }
  }

  locks
}

fn OldLocks.cover(self, signal: Size, found: Identity) -> Bool {
  if @signals.has(signal) or @ids.has(found.ids) { return true }
  label = found.label() else return false

  // Another region's edition is locked too, unless the owner had it and left it unlocked.
  is_excused = @unlocked_names.has((label, found.name.whole_spelling))
    or (found.name.start_spelling is not none
      and @unlocked_starts.has((label, found.name.start_spelling)))
  @labels.has(label) or (@names.has(label.0) and not is_excused)
}

spec fn OldLocks.is_suspect(self, signal: Size, known: [Identity], doubts: [Doubt]) -> Bool {
  any doubt in doubts {
    doubt.signals.has(signal)
      and any entry in doubt.entries { entry < known.size and @ids.has(known[entry].ids) }
  }
}

// Returns the signals that a locked station may have become. The exception for an edition that was
// left unlocked doesn't apply, since nobody knows which edition these are.
fn OldLocks.suspects(self, known: [Identity], doubts: [Doubt]) -> Set<Size> {
  claim every signal: Size { result.has(signal) == @is_suspect(signal, known, doubts) }

  var suspects = Set<Size>()
  for at, doubt in doubts {
    invariant every signal: Size {
      suspects.has(signal) == @is_suspect(signal, known, doubts[..at])
    }

    if doubt.entries.any(entry => @ids.has(known[entry].ids)) { suspects.extend(doubt.signals) }
  }

  suspects
}

// Locks the duplicates of each locked signal, and then theirs.
fn spread(inherited: [Bool], found: [Identity]) -> List<Bool> {
  require inherited.size == found.size
  claim leaves_no_duplicate(result, found)
  claim every signal, is_locked in inherited {
    if is_locked { result[signal] }
  }

  claim every other: List<Bool> {
    if leaves_no_duplicate(other, found) and is_within(inherited, other) {
      is_within(result, other)
    }
  }

  signals = slices.positions(found)
  var locked = copy inherited, pending = signals.filter(signal => inherited[signal])

  // A group is removed when it's locked, so that each is visited once.
  var by_ids = signals.group_by(signal => found[signal].ids)
  var by_label = signals.group_by(signal => found[signal].label())
  while pending.pop() is some(signal) {
    invariant locked.size == found.size
    invariant every at in 0..found.size {
      if inherited[at] { locked[at] }
    }

    invariant every at in 0..found.size {
      locked[at] or (by_ids.get(found[at].ids) is some(group) and group.has(at))
    }

    invariant every at in 0..found.size {
      locked[at] or (by_label.get(found[at].label()) is some(group) and group.has(at))
    }

    invariant every at in 0..found.size {
      if locked[at] and not pending.has(at) {
        not by_ids.has(found[at].ids)
          and (found[at].label() is none or not by_label.has(found[at].label()))
      }
    }

    invariant every at in pending { at < found.size and locked[at] }
    invariant every ids, group in by_ids {
      every at in group { at < found.size and found[at].ids == ids }
    }

    invariant every label, group in by_label {
      every at in group { at < found.size and found[at].label() == label }
    }

    invariant every other: List<Bool> {
      if leaves_no_duplicate(other, found) and is_within(inherited, other) {
        is_within(locked, other)
      }
    }

    if by_ids.swap_remove(found[signal].ids) is some(group) {
      lock(group, edit locked, edit pending)
    }

    label = found[signal].label() else continue
    if by_label.swap_remove(label) is some(group) { lock(group, edit locked, edit pending) }
  }

  locked
}

fn lock(group: [Size], edit locked: List<Bool>, edit pending: List<Size>) {
  claim locked.size == old locked.size
  claim every at in 0..locked.size { locked[at] == ((old locked)[at] or group.has(at)) }
  claim every at in 0..locked.size {
    if (old pending).has(at) or locked[at] != (old locked)[at] { pending.has(at) }
  }

  claim every at in pending { (old pending).has(at) or group.has(at) }

  for signal in group {
    if not locked[signal] { pending.push(signal) }
    locked[signal] = true
  }
}
