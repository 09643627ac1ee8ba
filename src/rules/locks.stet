// The rules for locks, in the words that claims use. None of this is built.
//
// The first half says exactly which signals are locked, in terms of the matching's tags. The second
// half says what must never be watchable, in terms of the new list. That follows from the first,
// but it would catch a mistake in it.
part of locks

// A lock on any one of a station's numbers counts for the whole station.
pub spec fn has_lock(stations: [Station], ids: Ids) -> Bool {
  any station in stations { station.ids == ids and station.is_locked }
}

// Two signals that a viewer would take for the same station.
spec fn are_duplicates(a: Identity, b: Identity) -> Bool {
  a.ids == b.ids
    or (a.name.loose is not none and a.name.loose == b.name.loose and a.region == b.region)
}

// No locked signal has an unlocked duplicate.
spec fn leaves_no_duplicate(locked: [Bool], found: [Identity]) -> Bool {
  locked.size == found.size and every a in 0..found.size {
    every b in 0..found.size {
      if locked[a] and are_duplicates(found[a], found[b]) { locked[b] }
    }
  }
}

// The rule by which an old station's lock goes to a signal.
spec fn inherits_lock(
  old_stations: [Station],
  known: [Identity],
  found: [Identity],
  now: Identity,
) -> Bool {
  any was in known {
    has_lock(old_stations, was.ids) and hands_on(was, known, found, now)
  }
}

spec fn hands_on(was: Identity, known: [Identity], found: [Identity], now: Identity) -> Bool {
  identity.has_become(known, was.ids, found, now.ids)
    or may_be(known, was, found, now)
    or resembles(was, known, now)
}

// The signal is a duplicate of the old station, or a new edition that has its name.
spec fn resembles(was: Identity, known: [Identity], now: Identity) -> Bool {
  are_duplicates(was, now)
    or (was.name.loose is not none
      and was.name.loose == now.name.loose
      and not has_edition(known, now))
}

// This takes a lock away, so it's not enough that the cut may hide a difference between the names.
pub spec fn has_edition(known: [Identity], now: Identity) -> Bool {
  any was in known {
    was.region == now.region and was.name.share_whole_or_start_spelling(now.name)
  }
}

// These locks cover the scan's own, those that are inherited, and all their duplicates.
pub spec fn are_enough(
  locked: [Bool],
  previous: ChannelList,
  scan: ChannelList,
  matches: Matching,
) -> Bool {
  scan.stations.size == locked.size
    and leaves_no_duplicate(locked, matches.found)
    and every signal, now in matches.found {
      if scan.stations[signal].is_locked
          or inherits_lock(previous.stations, matches.known, matches.found, now) {
        locked[signal]
      }
    }
}

// Nothing is locked without cause: any locks that are enough include all of these.
pub spec fn are_all_needed(
  locked: [Bool],
  previous: ChannelList,
  scan: ChannelList,
  matches: Matching,
) -> Bool {
  every other: List<Bool> {
    if are_enough(other, previous, scan, matches) { is_within(locked, other) }
  }
}

pub spec fn is_within(fewer: [Bool], more: [Bool]) -> Bool {
  fewer.size == more.size and every at, is_locked in fewer {
    if is_locked { more[at] }
  }
}

// A locked station's lock is on each station that any of its numbers leads to or may be.
pub spec fn follow_numbers(locked: [Bool], previous: ChannelList, matches: Matching) -> Bool {
  matches.leads.size == matches.known.size
    and locked.size == matches.found.size
    and every entry, was in matches.known {
      every signal, now in matches.found {
        if has_lock(previous.stations, was.ids)
            and (matches.leads[entry] == now.ids
              or may_be(matches.known, was, matches.found, now)) {
          locked[signal]
        }
      }
    }
}

// Choices lock nothing else: any locks that are enough for the `unaided` matching, which has no
// choices, and that follow the numbers include all of these.
pub spec fn add_only_needed(
  locked: [Bool],
  previous: ChannelList,
  scan: ChannelList,
  unaided: Matching,
  matches: Matching,
) -> Bool {
  every other: List<Bool> {
    if are_enough(other, previous, scan, unaided) and follow_numbers(other, previous, matches) {
      is_within(locked, other)
    }
  }
}

// What must never be watchable.

// A locked station can't be watched through the signal that it was matched with, or through any
// that has its identifiers, whatever the matching made of that one.
pub spec fn keeps_locks(previous: ChannelList, list: ChannelList, fates: [Fate]) -> Bool {
  fates.size == previous.stations.size and every entry, was in previous.stations {
    every signal, now in list.stations {
      if was.is_locked and (now.ids == was.ids or fates[entry].signal() == signal) { now.is_locked }
    }
  }
}

// A locked station can't be watched through any signal of a station that was chosen for one of its
// numbers. This reads only the lists and the choices.
pub spec fn locks_chosen(
  choices: [Choice],
  previous: ChannelList,
  scan: ChannelList,
  list: ChannelList,
) -> Bool {
  every choice in choices {
    every was in previous.stations {
      every chosen in scan.stations {
        if choice.number == was.number
            and choice.scan_number == chosen.number
            and has_lock(previous.stations, was.ids) {
          every now in list.stations { now.ids != chosen.ids or now.is_locked }
        }
      }
    }
  }
}

// A station that was locked, or is now, can't be watched under any of its names and regions. This
// reads the names in the lists themselves, and not what the matching made of them.
pub spec fn locks_namesakes(previous: ChannelList, list: ChannelList) -> Bool {
  is_cut = names.has_revision_1(previous.revision, list.revision)
  locks_namesakes_of(previous.stations, list, is_cut)
    and locks_namesakes_of(list.stations, list, is_cut)
}

spec fn locks_namesakes_of(stations: [Station], list: ChannelList, is_cut: Bool) -> Bool {
  every station in stations {
    every now in list.stations {
      if has_lock(stations, station.ids)
          and names.have_same_whole_or_start_spelling(station.name, now.name, is_cut)
          and now.region == station.region {
        now.is_locked
      }
    }
  }
}

// Nor can it be watched under its name in another region, unless the owner had that very edition,
// and left it unlocked.
pub spec fn locks_other_editions(
  previous: ChannelList,
  scan: ChannelList,
  list: ChannelList,
) -> Bool {
  is_cut = names.has_revision_1(previous.revision, scan.revision)
  every now in list.stations {
    now.is_locked or may_stay_unlocked(now, previous.stations, is_cut)
  }
}

// Either no locked station has this one's name, or an unlocked edition in its region has it too.
pub spec fn may_stay_unlocked(now: Station, old_stations: [Station], is_cut: Bool) -> Bool {
  opaque

  every was in old_stations {
    if has_lock(old_stations, was.ids)
        and names.have_same_whole_or_start_spelling(was.name, now.name, is_cut) {
      any edition in old_stations {
        edition.region == now.region
          and names.have_same_whole_or_start_spelling(edition.name, now.name, is_cut)
          and not has_lock(old_stations, edition.ids)
      }
    }
  }
}

// Whatever the report says that a locked station may be is locked, whichever of its signals had the
// lock.
pub spec fn locks_doubtful(previous: ChannelList, list: ChannelList, doubts: [Doubt]) -> Bool {
  every doubt in doubts {
    every entry in doubt.entries {
      every signal in doubt.signals {
        previous.stations.get(entry) is some(was)
          and list.stations.get(signal) is some(now)
          and (now.is_locked or not has_lock(previous.stations, was.ids))
      }
    }
  }
}
