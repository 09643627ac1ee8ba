// Puts the owner's numbers, locks and favorites on a fresh scan.
part proofs/mover

import ./channels { ChannelList, Ids, Number, Station }
import ./choices { Choice, Choices }
import ./doubts
import ./favorites
import ./identity { Identity }
import ./locks
import ./matching { Matching }
import ./names { Tags }
import ./numbering
import ./verdicts

// A signal has the same position in `list` as in the scan. `unaided` is what the matching would be
// without choices.
pub data Move { list: ChannelList, matches: Matching, unaided: Matching }

// This list of favorites is in use, but the scan's revision has fewer lists.
pub data NoRoomForFavorites { list: Size }

pub fn carry_over(
  previous: ChannelList,
  scan: ChannelList,
  choices: Choices = Choices(),
  arrivals_from: Number? = none,
) -> Move {
  claim if has_room_for_favorites(previous, scan)
      and verdicts.can_be_obeyed(choices.all, previous, scan) {
    succeeds
  }

  claim if has_room_for_favorites(previous, scan) and choices.all.is_empty() { succeeds }
  claim if succeeds { has_every_signal(result.list, scan) }
  claim if succeeds { obeys_choices(choices.all, previous, scan, result) }
  claim if succeeds {
    verdicts.state_choices(result.matches.verdicts, choices.all, previous, scan)
      and verdicts.follow_lowest(result.matches.verdicts, previous)
  }

  claim if succeeds { is_by_the_rules(result.matches, previous, scan) }
  claim if succeeds {
    is_by_the_rules(result.unaided, previous, scan) and result.unaided.verdicts.is_empty()
  }

  claim if succeeds {
    identical(result.unaided, matching.match_lists(previous, scan))
  }

  claim if succeeds and choices.all.is_empty() { identical(result.matches, result.unaided) }
  claim if succeeds {
    verdicts.resolve(choices, previous, scan) returns resolved
      and if resolved.is_empty() {
        identical(result.matches, result.unaided)
      } else {
        identical(result.matches, matching.match_lists(previous, scan, resolved))
      }
  }

  claim if succeeds { keeps_numbers(previous, result) }
  claim if succeeds { stays_in_place(choices.all, previous, scan, result.list) }
  claim if succeeds {
    numbers = result.list.stations.map(station => station.number)
    numbering.avoids_old_numbers(numbers, previous, result.matches.fates)
  }

  claim if succeeds and arrivals_from is some(first) {
    numbers = result.list.stations.map(station => station.number)
    numbering.places_arrivals(numbers, first, previous, scan, result.matches)
  }

  claim if succeeds {
    numbers = result.list.stations.map(station => station.number)
    numbering.puts_spares_last(numbers, previous, result.matches)
  }

  claim if succeeds { result.list.favorites.size == scan.favorites.size }
  claim if succeeds { keeps_favorites(previous, result) }
  claim if succeeds { keeps_locks(previous, result) }
  claim if succeeds { locks_chosen(choices.all, previous, scan, result.list) }
  claim if succeeds { locks_namesakes(previous, result.list) }
  claim if succeeds { locks_other_editions(previous, scan, result.list) }
  claim if succeeds {
    locks.locks_duplicates(
      previous.stations.map(station => station.is_locked),
      result.unaided.known,
      result.list.stations.map(station => station.is_locked),
      result.unaided.found,
    )
  }

  claim if succeeds { locks_doubtful(previous, result) }
  claim if succeeds {
    locked = result.list.stations.map(station => station.is_locked)
    locks.are_enough(locked, previous, scan, result.unaided)
      and locks.follow_numbers(locked, previous, result.matches)
      and locks.add_only_needed(locked, previous, scan, result.unaided, result.matches)
  }

  claim if succeeds and choices.all.is_empty() {
    locked = result.list.stations.map(station => station.is_locked)
    locks.are_all_needed(locked, previous, scan, result.unaided)
  }

  settled = verdicts.resolve(choices, previous, scan)
  unaided = matching.match_lists(previous, scan)
  matches = if settled.is_empty() {
    copy unaided
  } else {
    matching.match_lists(previous, scan, settled)
  }

  var carried = previous.favorites.map(members => favorites.carry(members, matches.fates))
  for list in scan.favorites.size..carried.size {
    if not carried[list].is_empty() { fail NoRoomForFavorites { list } }
  }

  carried.truncate(scan.favorites.size)
  carried.grow_to(scan.favorites.size, [])
  numbers = numbering.assign(previous, scan, matches, arrivals_from)
  var locked = locks.carry(previous, scan, unaided)
  if not settled.is_empty() {
    locked = locks.follow_matches(locked, previous, unaided.found, matches)
  }

  move = Move { list: scan.arranged(numbers, locked, carried), matches, unaided }
  proof others_stay(choices.all, previous, scan, move)
  proof locks_hold(locked, previous, scan, move)
  proof editions_are_locked(locked, previous, scan, move)
  proof locks_follow(choices.all, locked, previous, scan, move)
  move
}

spec fn is_by_the_rules(matches: Matching, previous: ChannelList, scan: ChannelList) -> Bool {
  identity.are_faithful(matches.known, matches.found, previous, scan)
    and identity.are_open(matches.known, matches.found, matches.verdicts, scan)
    and matching.obeys(matches.verdicts, matches.fates)
    and matching.are_leads(matches, scan)
    and matching.follows_stations(matches.leads, matches.found, matches.fates)
    and matching.merges_only_if_short(matches.leads, matches.found, matches.fates)
    and matching.merges_into_lowest(previous, matches.leads, matches.fates)
    and matching.keeps_editions(
      previous, matches.known, matches.found, matches.verdicts, matches.leads, matches.fates,
    )
    and doubts.lists_doubts(matches.known, matches.found, matches.doubts)
    and matching.tells_doubt_from_loss(matches.known, matches.found, matches.fates)
}

// The very signal that was chosen for a number is on it, and a number that's gone has vanished.
spec fn obeys_choices(
  choices: [Choice],
  previous: ChannelList,
  scan: ChannelList,
  move: Move,
) -> Bool {
  every choice in choices {
    match choice.scan_number {
      some(number) => any signal, now in scan.stations {
        now.number == number and move.list.stations.get(signal)?.number == choice.number
      }
      none => any entry, was in previous.stations {
        was.number == choice.number and move.matches.fates.get(entry) == :vanished
      }
    }
  }
}

// The scan's revision has each list of favorites that's in use.
spec fn has_room_for_favorites(previous: ChannelList, scan: ChannelList) -> Bool {
  every list, members in previous.favorites { list < scan.favorites.size or members.size == 0 }
}

// The new list is the scan in all but its numbers, locks and favorites, and no lock is lifted.
spec fn has_every_signal(list: ChannelList, scan: ChannelList) -> Bool {
  list.revision == scan.revision
    and list.frequencies == scan.frequencies
    and list.stations.size == scan.stations.size
    and every signal, found in scan.stations {
      found == Station { ..list.stations[signal], number: found.number, is_locked: found.is_locked }
        and (list.stations[signal].is_locked or not found.is_locked)
    }
}

// Each matched station is on its old number. No other can be, since a list's numbers are distinct.
spec fn keeps_numbers(previous: ChannelList, move: Move) -> Bool {
  move.matches.fates.size == previous.stations.size and every entry, fate in move.matches.fates {
    if fate is :kept(signal) {
      move.list.stations.get(signal) is some(heir)
        and heir.number == previous.stations[entry].number
    }
  }
}

// No choice names a number that these identifiers have in either list.
spec fn is_left_alone(
  ids: Ids,
  choices: [Choice],
  previous: ChannelList,
  scan: ChannelList,
) -> Bool {
  every choice in choices {
    (every was in previous.stations { was.ids != ids or choice.number != was.number })
      and every now in scan.stations { now.ids != ids or choice.scan_number != now.number }
  }
}

// A station whose identifiers are still in the scan is on the lowest number that it had, unless a
// choice is about it. This reads only the lists, and not what the matching made of them.
spec fn stays_in_place(
  choices: [Choice],
  previous: ChannelList,
  scan: ChannelList,
  list: ChannelList,
) -> Bool {
  every was in previous.stations {
    is_lowest = every other in previous.stations {
      other.ids != was.ids or was.number <= other.number
    }

    if is_lowest
        and is_left_alone(was.ids, choices, previous, scan)
        and (any now in list.stations { now.ids == was.ids }) {
      any now in list.stations { now.ids == was.ids and now.number == was.number }
    }
  }
}

// A list of favorites that either revision lacks counts as empty.
spec fn keeps_favorites(previous: ChannelList, move: Move) -> Bool {
  every list in 0..max(previous.favorites.size, move.list.favorites.size) {
    (carried, members) = (members_of(move.list, list), members_of(previous, list))
    favorites.is_carried(carried, members, move.matches.fates)
      and favorites.keeps_order(carried, members, move.matches.fates)
  }
}

spec fn members_of(channels: ChannelList, list: Int) -> [Size] {
  if 0 <= list < channels.favorites.size { channels.favorites[list] } else { [] }
}

// A locked station can't be watched through the signal that it was matched with, or through any
// that has its identifiers, whatever the matching made of that one.
spec fn keeps_locks(previous: ChannelList, move: Move) -> Bool {
  move.matches.fates.size == previous.stations.size and every entry, was in previous.stations {
    every signal, now in move.list.stations {
      if was.is_locked and (now.ids == was.ids or move.matches.fates[entry].signal() == signal) {
        now.is_locked
      }
    }
  }
}

// A locked station can't be watched through any signal of a station that was chosen for one of its
// numbers. This reads only the lists and the choices.
spec fn locks_chosen(
  choices: [Choice],
  previous: ChannelList,
  scan: ChannelList,
  list: ChannelList,
) -> Bool {
  every choice in choices {
    every was in previous.stations {
      every chosen in scan.stations {
        if choice.number == was.number
            and choice.scan_number == chosen.number
            and locks.has_lock(previous.stations, was.ids) {
          every now in list.stations { now.ids != chosen.ids or now.is_locked }
        }
      }
    }
  }
}

// A station that was locked, or is now, can't be watched under any of its names and regions. This
// reads the names in the lists themselves, and not what the matching made of them.
spec fn locks_namesakes(previous: ChannelList, list: ChannelList) -> Bool {
  is_cut = names.has_revision_1(previous.revision, list.revision)
  locks_namesakes_of(previous.stations, list, is_cut)
    and locks_namesakes_of(list.stations, list, is_cut)
}

spec fn locks_namesakes_of(stations: [Station], list: ChannelList, is_cut: Bool) -> Bool {
  every station in stations {
    every now in list.stations {
      if locks.has_lock(stations, station.ids)
          and names.have_same_whole_or_start_spelling(station.name, now.name, is_cut)
          and now.region == station.region {
        now.is_locked
      }
    }
  }
}

// Nor can it be watched under its name in another region, unless the owner had that very edition,
// and left it unlocked.
spec fn locks_other_editions(previous: ChannelList, scan: ChannelList, list: ChannelList) -> Bool {
  is_cut = names.has_revision_1(previous.revision, scan.revision)
  every now in list.stations { now.is_locked or is_excused(now, previous.stations, is_cut) }
}

// Either no locked station has this one's name, or an unlocked edition in its region has it too.
spec fn is_excused(now: Station, old_stations: [Station], is_cut: Bool) -> Bool {
  opaque

  every was in old_stations {
    if locks.has_lock(old_stations, was.ids)
        and names.have_same_whole_or_start_spelling(was.name, now.name, is_cut) {
      any edition in old_stations {
        edition.region == now.region
          and names.have_same_whole_or_start_spelling(edition.name, now.name, is_cut)
          and not locks.has_lock(old_stations, edition.ids)
      }
    }
  }
}

// Whatever the report says that a locked station may be is locked, whichever of its signals had the
// lock.
spec fn locks_doubtful(previous: ChannelList, move: Move) -> Bool {
  every doubt in move.matches.doubts {
    every entry in doubt.entries {
      every signal in doubt.signals {
        previous.stations.get(entry) is some(was)
          and move.list.stations.get(signal) is some(now)
          and (now.is_locked
            or every other in previous.stations { other.ids != was.ids or not other.is_locked })
      }
    }
  }
}

// Whatever would be locked without choices is locked with them.
pub proof fn choices_never_unlock(
  previous: ChannelList,
  scan: ChannelList,
  blank: Choices,
  chosen: Choices,
  arrivals_from: Number?,
) {
  require blank.all.is_empty()
  claim if carry_over(previous, scan, blank, arrivals_from) returns without
      and carry_over(previous, scan, chosen, arrivals_from) returns settled {
    locks.is_within(
      without.list.stations.map(station => station.is_locked),
      settled.list.stations.map(station => station.is_locked),
    )
  }
}

// Wherever arrivals go, the same signals are locked, and the same are favorites in the same order.
pub proof fn arrivals_change_no_lock_or_favorite(
  previous: ChannelList,
  scan: ChannelList,
  chosen: Choices,
  first: Number,
) {
  claim if carry_over(previous, scan, chosen) returns usual
      and carry_over(previous, scan, chosen, first) returns placed {
    placed.list.favorites == usual.list.favorites
      and placed.list.stations.map(station => station.is_locked)
        == usual.list.stations.map(station => station.is_locked)
  }

  if carry_over(previous, scan, chosen) returns usual
      and carry_over(previous, scan, chosen, first) returns placed {
    prove identical(placed.matches, usual.matches)
    prove every list, members in usual.list.favorites {
      members == placed.list.favorites[list]
    } by {
      favorites.has_one_order(
        members,
        placed.list.favorites[list],
        members_of(previous, list),
        usual.matches.fates,
      )
    }
  }
}
