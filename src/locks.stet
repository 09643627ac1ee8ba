// Decides which signals of the scan are locked. This casts a wider net than matching does, since a
// lock too many costs the owner a PIN, and a lock too few may go unnoticed.
import ./channels { ChannelList, Ids }
import ./identity { Identity, Label }
import ./matching { Doubt, Fate, Matching }
import ./names { Tag }

// Two signals that a viewer would take for the same station.
spec fn are_duplicates(a: Identity, b: Identity) -> Bool {
  a.ids == b.ids or (a.name is not none and a.name == b.name and a.region == b.region)
}

// No locked signal has an unlocked duplicate.
spec fn leaves_no_duplicate(locked: [Bool], found: [Identity]) -> Bool {
  locked.size == found.size and every a in 0..found.size {
    every b in 0..found.size {
      if locked[a] and are_duplicates(found[a], found[b]) { locked[b] }
    }
  }
}

// Every duplicate of a station that was locked, or is now, is locked.
pub spec fn locks_duplicates(
  was_locked: [Bool],
  known: [Identity],
  locked: [Bool],
  found: [Identity],
) -> Bool {
  was_locked.size == known.size
    and leaves_no_duplicate(locked, found)
    and every entry in 0..known.size {
      every signal in 0..found.size {
        if was_locked[entry] and are_duplicates(known[entry], found[signal]) { locked[signal] }
      }
    }
}

// Returns whether each of the scan's stations is to be locked.
pub fn carry(previous: ChannelList, scan: ChannelList, matches: Matching) -> List<Bool> {
  proved require matches.fates.size == previous.stations.size
  proved require matches.known.size == previous.stations.size
  proved require matches.found.size == scan.stations.size
  claim result.size == scan.stations.size
  claim locks_duplicates(
    previous.stations.map(station => station.is_locked),
    matches.known,
    result,
    matches.found,
  )

  claim every signal, station in scan.stations {
    if station.is_locked { result[signal] }
  }

  claim every entry, station in previous.stations {
    every signal in 0..result.size {
      if station.is_locked and matches.fates[entry].signal() == signal { result[signal] }
    }
  }

  found = matches.found
  old_locks = OldLocks(previous, matches.known, matches.fates)
  suspects = old_locks.suspects(matches.known, matches.doubts)
  inherited = List.filled_by(found.size, signal => {
    scan.stations[signal].is_locked
      or old_locks.cover(signal, found[signal])
      or suspects.has(signal)
  })

  spread(inherited, found)
}

// What the locked entries of the old list can be recognized by.
type OldLocks {
  signals: Set<Size> = Set(),
  ids: Set<Ids> = Set(),
  names: Set<Tag> = Set(),
  labels: Set<Label> = Set(),
  unlocked_labels: Set<Label> = Set(),
}

spec fn OldLocks.remember(self, entry: Identity, fate: Fate) -> Bool {
  @ids.has(entry.ids)
    and (if entry.label() is some(label) { @labels.has(label) })
    and (if fate.signal() is some(signal) { @signals.has(signal) })
}

fn OldLocks.new(previous: ChannelList, known: [Identity], fates: [Fate]) -> OldLocks {
  proved require known.size == previous.stations.size and fates.size == known.size
  claim every entry, each in known {
    if previous.stations[entry].is_locked { result.remember(each, fates[entry]) }
  }

  var locks = OldLocks {}
  for entry, each in known {
    invariant every earlier in 0..entry {
      if previous.stations[earlier].is_locked { locks.remember(known[earlier], fates[earlier]) }
    }

    if previous.stations[entry].is_locked {
      if fates[entry].signal() is some(signal) { locks.signals.add(signal) }
      locks.ids.add(each.ids)
      locks.names.add(each.name else continue)
      locks.labels.add(each.label() else continue)
    } else {
      locks.unlocked_labels.add(each.label() else continue)
    }
  }

  locks
}

fn OldLocks.cover(self, signal: Size, found: Identity) -> Bool {
  if @signals.has(signal) or @ids.has(found.ids) { return true }
  label = found.label() else return false

  // Another region's edition is locked too, unless the owner had it and left it unlocked.
  @labels.has(label) or (@names.has(label.0) and not @unlocked_labels.has(label))
}

// Returns the signals that a locked station may have become. The exception for an edition that was
// left unlocked doesn't apply, since nobody knows which edition these are.
fn OldLocks.suspects(self, known: [Identity], doubts: [Doubt]) -> Set<Size> {
  var suspects = Set<Size>()
  for doubt in doubts {
    if doubt.entries.any(entry => @ids.has(known[entry].ids)) { suspects.extend(doubt.signals) }
  }

  suspects
}

// Locks the duplicates of each locked signal, and then theirs.
fn spread(inherited: [Bool], found: [Identity]) -> List<Bool> {
  require inherited.size == found.size
  claim leaves_no_duplicate(result, found)
  claim every signal, is_locked in inherited {
    if is_locked { result[signal] }
  }

  signals = channels.positions(found)
  var locked = copy inherited, pending = signals.filter(signal => inherited[signal])

  // A group is removed when it's locked, so that each is visited once.
  var by_ids = signals.group_by(signal => found[signal].ids)
  var by_label = signals.group_by(signal => found[signal].label())
  while pending.pop() is some(signal) {
    invariant locked.size == found.size
    invariant every at in 0..found.size {
      if inherited[at] { locked[at] }
    }

    invariant every at in 0..found.size {
      locked[at] or (by_ids.get(found[at].ids) is some(group) and group.has(at))
    }

    invariant every at in 0..found.size {
      locked[at] or (by_label.get(found[at].label()) is some(group) and group.has(at))
    }

    invariant every at in 0..found.size {
      if locked[at] and not pending.has(at) {
        not by_ids.has(found[at].ids)
          and (found[at].label() is none or not by_label.has(found[at].label()))
      }
    }

    if by_ids.swap_remove(found[signal].ids) is some(group) {
      lock(group, edit locked, edit pending)
    }

    label = found[signal].label() else continue
    if by_label.swap_remove(label) is some(group) { lock(group, edit locked, edit pending) }
  }

  locked
}

fn lock(group: [Size], edit locked: List<Bool>, edit pending: List<Size>) {
  claim locked.size == old locked.size
  claim every at in 0..locked.size { locked[at] == ((old locked)[at] or group.has(at)) }
  claim every at in 0..locked.size {
    if (old pending).has(at) or locked[at] != (old locked)[at] { pending.has(at) }
  }

  for signal in group {
    if not locked[signal] { pending.push(signal) }
    locked[signal] = true
  }
}
