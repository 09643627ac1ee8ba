// Puts the owner's numbers, locks and favorites on a fresh scan.
part proofs/mover

import ./channels { ChannelList, Ids, Number, Station }
import ./choices { Choice, Choices }
import ./doubts
import ./favorites
import ./identity { Identity }
import ./locks
import ./matching { Matching }
import ./names { Tags }
import ./numbering
import ./verdicts

// A signal has the same position in `list` as in the scan. `unaided` is what the matching would be
// without choices.
pub data Move { list: ChannelList, matches: Matching, unaided: Matching }

// This list of favorites is in use, but the scan's revision has fewer lists.
pub data NoRoomForFavorites { list: Size }

pub fn carry_over(
  previous: ChannelList,
  scan: ChannelList,
  choices: Choices = Choices(),
  arrivals_from: Number? = none,
) -> Move {
  // A move is only refused if the favorites or the choices don't fit. The second claim reads only
  // the lists, so it would catch a `can_be_obeyed` that's never true.
  claim if has_room_for_favorites(previous, scan)
      and verdicts.can_be_obeyed(choices.all, previous, scan) {
    succeeds
  }

  claim if has_room_for_favorites(previous, scan) and choices.all.is_empty() { succeeds }

  // Every station that the scan found is in the new list, and none of the scan's locks is lifted.
  claim if succeeds { has_every_signal(result.list, scan) }

  // Every choice is obeyed, and a station's other numbers follow it.
  claim if succeeds { obeys_choices(choices.all, previous, scan, result) }
  claim if succeeds {
    verdicts.state_choices(result.matches.verdicts, choices.all, previous, scan)
      and verdicts.follow_lowest(result.matches.verdicts, previous)
  }

  // Stations are matched by the rules in src/rules/matching.stet, with the choices and without.
  claim if succeeds { is_by_the_rules(result.matches, previous, scan) }
  claim if succeeds {
    is_by_the_rules(result.unaided, previous, scan) and result.unaided.verdicts.is_empty()
  }

  // Only the lists and the choices bear on the matching. The two lemmas at the end of this file,
  // which compare one move with another, rest on this.
  claim if succeeds {
    identical(result.unaided, matching.match_lists(previous, scan))
  }

  claim if succeeds and choices.all.is_empty() { identical(result.matches, result.unaided) }
  claim if succeeds {
    verdicts.resolve(choices, previous, scan) returns resolved
      and if resolved.is_empty() {
        identical(result.matches, result.unaided)
      } else {
        identical(result.matches, matching.match_lists(previous, scan, resolved))
      }
  }

  // A matched station keeps its number, and no arrival displaces it.
  claim if succeeds { keeps_numbers(previous, result) }
  claim if succeeds { stays_in_place(choices.all, previous, scan, result.list) }

  // Newcomers stay off the old numbers. Arrivals start where the owner says, and spares come last.
  claim if succeeds {
    numbers = result.list.stations.map(station => station.number)
    numbering.avoids_old_numbers(numbers, previous, result.matches.fates)
  }

  claim if succeeds and arrivals_from is some(first) {
    numbers = result.list.stations.map(station => station.number)
    numbering.places_arrivals(numbers, first, previous, scan, result.matches)
  }

  claim if succeeds {
    numbers = result.list.stations.map(station => station.number)
    numbering.puts_spares_last(numbers, previous, result.matches)
  }

  // Favorites keep their members and their order.
  claim if succeeds { result.list.favorites.size == scan.favorites.size }
  claim if succeeds { keeps_favorites(previous, result) }

  // Exactly these signals are locked: all that src/rules/locks.stet calls for, and no others.
  claim if succeeds {
    locked = result.list.stations.map(station => station.is_locked)
    locks.are_enough(locked, previous, scan, result.unaided)
      and locks.follow_numbers(locked, previous, result.matches)
      and locks.add_only_needed(locked, previous, scan, result.unaided, result.matches)
  }

  claim if succeeds and choices.all.is_empty() {
    locked = result.list.stations.map(station => station.is_locked)
    locks.are_all_needed(locked, previous, scan, result.unaided)
  }

  // So a locked station can't be watched through its match or its identifiers, through a choice,
  // under its name, in another region, or as a signal that it may be.
  claim if succeeds {
    locks.keeps_locks(previous, result.list, result.matches.fates)
  }

  claim if succeeds { locks.locks_chosen(choices.all, previous, scan, result.list) }
  claim if succeeds { locks.locks_namesakes(previous, result.list) }
  claim if succeeds { locks.locks_other_editions(previous, scan, result.list) }
  claim if succeeds {
    locks.locks_doubtful(previous, result.list, result.matches.doubts)
  }

  settled = verdicts.resolve(choices, previous, scan)
  unaided = matching.match_lists(previous, scan)
  matches = if settled.is_empty() {
    copy unaided
  } else {
    matching.match_lists(previous, scan, settled)
  }

  var carried = previous.favorites.map(members => favorites.carry(members, matches.fates))
  for list in scan.favorites.size..carried.size {
    if not carried[list].is_empty() { fail NoRoomForFavorites { list } }
  }

  carried.truncate(scan.favorites.size)
  carried.grow_to(scan.favorites.size, [])
  numbers = numbering.assign(previous, scan, matches, arrivals_from)
  var locked = locks.carry(previous, scan, unaided)
  if not settled.is_empty() {
    locked = locks.follow_matches(locked, previous, unaided.found, matches)
  }

  move = Move { list: scan.arranged(numbers, locked, carried), matches, unaided }
  proof others_stay(choices.all, previous, scan, move)
  proof locks_hold(locked, previous, scan, move)
  proof editions_are_locked(locked, previous, scan, move)
  proof locks_follow(choices.all, locked, previous, scan, move)
  move
}

spec fn is_by_the_rules(matches: Matching, previous: ChannelList, scan: ChannelList) -> Bool {
  identity.are_faithful(matches.known, matches.found, previous, scan)
    and identity.are_open(matches.known, matches.found, matches.verdicts, scan)
    and matching.obeys(matches.verdicts, matches.fates)
    and matching.are_leads(matches, scan)
    and matching.follows_stations(matches.leads, matches.found, matches.fates)
    and matching.merges_only_if_short(matches.leads, matches.found, matches.fates)
    and matching.merges_into_lowest(previous, matches.leads, matches.fates)
    and matching.keeps_editions(
      previous, matches.known, matches.found, matches.verdicts, matches.leads, matches.fates,
    )
    and doubts.lists_doubts(matches.known, matches.found, matches.doubts)
    and matching.tells_doubt_from_loss(matches.known, matches.found, matches.fates)
}

// The very signal that was chosen for a number is on it, and a number that's gone has vanished.
spec fn obeys_choices(
  choices: [Choice],
  previous: ChannelList,
  scan: ChannelList,
  move: Move,
) -> Bool {
  every choice in choices {
    match choice.scan_number {
      some(number) => any signal, now in scan.stations {
        now.number == number and move.list.stations.get(signal)?.number == choice.number
      }
      none => any entry, was in previous.stations {
        was.number == choice.number and move.matches.fates.get(entry) == :vanished
      }
    }
  }
}

// The scan's revision has each list of favorites that's in use.
spec fn has_room_for_favorites(previous: ChannelList, scan: ChannelList) -> Bool {
  every list, members in previous.favorites { list < scan.favorites.size or members.size == 0 }
}

// The new list is the scan in all but its numbers, locks and favorites, and no lock is lifted.
spec fn has_every_signal(list: ChannelList, scan: ChannelList) -> Bool {
  list.revision == scan.revision
    and list.frequencies == scan.frequencies
    and list.stations.size == scan.stations.size
    and every signal, found in scan.stations {
      found == Station { ..list.stations[signal], number: found.number, is_locked: found.is_locked }
        and (list.stations[signal].is_locked or not found.is_locked)
    }
}

// Each matched station is on its old number. No other can be, since a list's numbers are distinct.
spec fn keeps_numbers(previous: ChannelList, move: Move) -> Bool {
  move.matches.fates.size == previous.stations.size and every entry, fate in move.matches.fates {
    if fate is :kept(signal) {
      move.list.stations.get(signal) is some(heir)
        and heir.number == previous.stations[entry].number
    }
  }
}

// No choice names a number that these identifiers have in either list.
spec fn is_left_alone(
  ids: Ids,
  choices: [Choice],
  previous: ChannelList,
  scan: ChannelList,
) -> Bool {
  every choice in choices {
    (every was in previous.stations { was.ids != ids or choice.number != was.number })
      and every now in scan.stations { now.ids != ids or choice.scan_number != now.number }
  }
}

// A station whose identifiers are still in the scan is on the lowest number that it had, unless a
// choice is about it. This reads only the lists, and not what the matching made of them.
spec fn stays_in_place(
  choices: [Choice],
  previous: ChannelList,
  scan: ChannelList,
  list: ChannelList,
) -> Bool {
  every was in previous.stations {
    is_lowest = every other in previous.stations {
      other.ids != was.ids or was.number <= other.number
    }

    if is_lowest
        and is_left_alone(was.ids, choices, previous, scan)
        and (any now in list.stations { now.ids == was.ids }) {
      any now in list.stations { now.ids == was.ids and now.number == was.number }
    }
  }
}

// A list of favorites that either revision lacks counts as empty.
spec fn keeps_favorites(previous: ChannelList, move: Move) -> Bool {
  every list in 0..max(previous.favorites.size, move.list.favorites.size) {
    (carried, members) = (members_of(move.list, list), members_of(previous, list))
    favorites.is_carried(carried, members, move.matches.fates)
      and favorites.keeps_order(carried, members, move.matches.fates)
  }
}

spec fn members_of(channels: ChannelList, list: Int) -> [Size] {
  if 0 <= list < channels.favorites.size { channels.favorites[list] } else { [] }
}

// Whatever would be locked without choices is locked with them.
pub proof fn choices_never_unlock(
  previous: ChannelList,
  scan: ChannelList,
  blank: Choices,
  chosen: Choices,
  arrivals_from: Number?,
) {
  require blank.all.is_empty()
  claim if carry_over(previous, scan, blank, arrivals_from) returns without
      and carry_over(previous, scan, chosen, arrivals_from) returns settled {
    locks.is_within(
      without.list.stations.map(station => station.is_locked),
      settled.list.stations.map(station => station.is_locked),
    )
  }
}

// Wherever arrivals go, the same signals are locked, and the same are favorites in the same order.
pub proof fn arrivals_change_no_lock_or_favorite(
  previous: ChannelList,
  scan: ChannelList,
  chosen: Choices,
  first: Number,
) {
  claim if carry_over(previous, scan, chosen) returns usual
      and carry_over(previous, scan, chosen, first) returns placed {
    placed.list.favorites == usual.list.favorites
      and placed.list.stations.map(station => station.is_locked)
        == usual.list.stations.map(station => station.is_locked)
  }

  if carry_over(previous, scan, chosen) returns usual
      and carry_over(previous, scan, chosen, first) returns placed {
    prove identical(placed.matches, usual.matches)
    prove every list, members in usual.list.favorites {
      members == placed.list.favorites[list]
    } by {
      favorites.has_one_order(
        members,
        placed.list.favorites[list],
        members_of(previous, list),
        usual.matches.fates,
      )
    }
  }
}
