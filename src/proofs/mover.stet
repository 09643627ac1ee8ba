// How the rules that only read the lists follow from the steps of a move. None of this is built.
part of mover

proof fn others_stay(choices: [Choice], previous: ChannelList, scan: ChannelList, move: Move) {
  require has_every_signal(move.list, scan) and keeps_numbers(previous, move)
  require verdicts.state_choices(move.matches.verdicts, choices, previous, scan)
  require verdicts.follow_lowest(move.matches.verdicts, previous)
  require identity.have_ids_and_regions(move.matches.known, previous.stations)
  require identity.have_ids_and_regions(move.matches.found, scan.stations)
  require identity.are_open(move.matches.known, move.matches.found, move.matches.verdicts, scan)
  require matching.are_leads(move.matches, scan)
  require matching.follows_stations(move.matches.leads, move.matches.found, move.matches.fates)
  require matching.merges_into_lowest(previous, move.matches.leads, move.matches.fates)
  claim stays_in_place(choices, previous, scan, move.list)

  // A number that follows a choice leads to no station but one that a choice names.
  matches = move.matches
  prove every entry, _ in previous.stations {
    if matches.verdicts.get(entry) is some(:follows(signal, _)) {
      verdicts.is_given(signal, matches.verdicts)
    }
  }

  prove every entry, verdict in matches.verdicts {
    if verdict.signal() is some(signal) { verdicts.is_given(signal, matches.verdicts) }
  } by {
    prove entry < previous.stations.size
  }
}

spec fn has_locks(list: ChannelList, locked: [Bool]) -> Bool {
  locked.size == list.stations.size
    and every signal, now in list.stations { now.is_locked == locked[signal] }
}

proof fn locks_hold(locked: [Bool], previous: ChannelList, scan: ChannelList, move: Move) {
  require has_every_signal(move.list, scan) and has_locks(move.list, locked)
  require identity.are_faithful(move.unaided.known, move.unaided.found, previous, scan)
  require locks.are_enough(locked, previous, scan, move.unaided)
  claim locks_namesakes(previous, move.list)
}

proof fn editions_are_locked(locked: [Bool], previous: ChannelList, scan: ChannelList, move: Move) {
  require has_every_signal(move.list, scan) and has_locks(move.list, locked)
  require identity.are_faithful(move.unaided.known, move.unaided.found, previous, scan)
  require locks.are_enough(locked, previous, scan, move.unaided)
  claim locks_other_editions(previous, scan, move.list)

  (known, found) = (move.unaided.known, move.unaided.found)
  is_cut = names.has_revision_1(previous.revision, scan.revision)
  prove every signal, now in move.list.stations {
    now.is_locked or is_excused(now, previous.stations, is_cut)
  } by {
    prove every entry, was in known {
      names.have_same_whole_or_start_spelling(previous.stations[entry].name, now.name, is_cut)
        == identity.are_plainly_alike(was, found[signal])
    } by {
      tags_tell(previous.stations[entry], was, now, found[signal], is_cut)
    }

    unlocked_is_excused(previous.stations, known, now, found[signal], is_cut)
  }
}

proof fn unlocked_is_excused(
  stations: [Station],
  known: [Identity],
  now: Station,
  found: Identity,
  is_cut: Bool,
) {
  require identity.have_ids_and_regions(known, stations) and now.region == found.region
  require every entry, was in known {
    names.have_same_whole_or_start_spelling(stations[entry].name, now.name, is_cut)
      == identity.are_plainly_alike(was, found)
  }

  require now.is_locked or every was in known {
    if locks.has_lock(stations, was.ids) and identity.are_plainly_alike(was, found) {
      was.region != found.region and locks.has_edition(known, found)
    }
  }

  claim now.is_locked or is_excused(now, stations, is_cut)
}

// The tags agree with the names themselves on which two are plainly alike.
proof fn tags_tell(a: Station, was: Identity, b: Station, now: Identity, is_cut: Bool) {
  require names.are_tagged_rightly(a.name, was.name, b.name, now.name, is_cut)
  require names.are_tagged_rightly(a.name, was.whole_name, a.name, was.whole_name, is_cut: false)
  require names.are_tagged_rightly(a.name, was.whole_name, b.name, now.whole_name, is_cut: false)
  require if is_cut {
    names.have_starts_tagged(a.name, was.name_start, b.name, now.name_start)
  } else {
    was.name_start is none
  }

  claim names.have_same_whole_or_start_spelling(a.name, b.name, is_cut)
    == identity.are_plainly_alike(was, now)
}

proof fn locks_follow(
  choices: [Choice],
  locked: [Bool],
  previous: ChannelList,
  scan: ChannelList,
  move: Move,
) {
  require has_every_signal(move.list, scan) and has_locks(move.list, locked)
  require identity.have_ids_and_regions(move.unaided.known, previous.stations)
  require identity.have_ids_and_regions(move.unaided.found, scan.stations)
  require identity.have_ids_and_regions(move.matches.known, previous.stations)
  require identity.have_ids_and_regions(move.matches.found, scan.stations)
  require verdicts.state_choices(move.matches.verdicts, choices, previous, scan)
  require matching.are_leads(move.matches, scan)
  require matching.follows_stations(move.matches.leads, move.matches.found, move.matches.fates)
  require matching.lists_doubts(move.matches.known, move.matches.found, move.matches.doubts)
  require locks.are_enough(locked, previous, scan, move.unaided)
  require locks.follow_numbers(locked, previous, move.matches)
  claim keeps_locks(previous, move)
  claim locks_doubtful(previous, move)
  claim locks_chosen(choices, previous, scan, move.list)
}
