// How the rules that only read the lists follow from the steps of a move. None of this is built.
part of mover

proof fn others_stay(choices: [Choice], previous: ChannelList, scan: ChannelList, move: Move) {
  require has_every_signal(move.list, scan) and keeps_numbers(previous, move)
  require verdicts.state_choices(move.matches.verdicts, choices, previous, scan)
  require verdicts.follow_lowest(move.matches.verdicts, previous)
  require identity.have_ids_and_regions(move.matches.known, previous.stations)
  require identity.have_ids_and_regions(move.matches.found, scan.stations)
  require identity.are_open(move.matches.known, move.matches.found, move.matches.verdicts, scan)
  require matching.are_leads(move.matches, scan)
  require matching.follows_stations(move.matches.leads, move.matches.found, move.matches.fates)
  require matching.merges_into_lowest(previous, move.matches.leads, move.matches.fates)
  claim stays_in_place(choices, previous, scan, move.list)

  // A number that follows a choice leads to no station but one that a choice names.
  matches = move.matches
  prove every entry, _ in previous.stations {
    if matches.verdicts.get(entry) is some(:follows(signal, _)) {
      verdicts.is_given(signal, matches.verdicts)
    }
  }

  prove every entry, verdict in matches.verdicts {
    if verdict.signal() is some(signal) { verdicts.is_given(signal, matches.verdicts) }
  } by {
    prove entry < previous.stations.size
  }
}

spec fn has_locks(list: ChannelList, locked: [Bool]) -> Bool {
  locked.size == list.stations.size
    and every signal, now in list.stations { now.is_locked == locked[signal] }
}

proof fn locks_hold(locked: [Bool], previous: ChannelList, scan: ChannelList, move: Move) {
  require has_every_signal(move.list, scan) and has_locks(move.list, locked)
  require identity.are_faithful(move.unaided.known, move.unaided.found, previous, scan)
  require locks.are_enough(locked, previous, scan, move.unaided)
  claim locks.locks_namesakes(previous, move.list)
}

proof fn editions_are_locked(locked: [Bool], previous: ChannelList, scan: ChannelList, move: Move) {
  require has_every_signal(move.list, scan) and has_locks(move.list, locked)
  require identity.are_faithful(move.unaided.known, move.unaided.found, previous, scan)
  require locks.are_enough(locked, previous, scan, move.unaided)
  claim locks.locks_other_editions(previous, scan, move.list)

  (known, found) = (move.unaided.known, move.unaided.found)
  is_cut = names.has_revision_1(previous.revision, scan.revision)
  prove every signal, now in move.list.stations {
    now.is_locked or locks.may_stay_unlocked(now, previous.stations, is_cut)
  } by {
    prove every entry, was in known {
      names.have_same_whole_or_start_spelling(previous.stations[entry].name, now.name, is_cut)
        == was.name.share_whole_or_start_spelling(found[signal].name)
    } by {
      tags_tell(previous.stations[entry].name, was.name, now.name, found[signal].name, is_cut)
    }

    unlocked_may_stay(previous.stations, known, now, found[signal], is_cut)
  }
}

proof fn unlocked_may_stay(
  stations: [Station],
  known: [Identity],
  now: Station,
  found: Identity,
  is_cut: Bool,
) {
  require identity.have_ids_and_regions(known, stations) and now.region == found.region
  require every entry, was in known {
    names.have_same_whole_or_start_spelling(stations[entry].name, now.name, is_cut)
      == was.name.share_whole_or_start_spelling(found.name)
  }

  require now.is_locked or every was in known {
    if locks.has_lock(stations, was.ids) and was.name.share_whole_or_start_spelling(found.name) {
      was.region != found.region and locks.has_edition(known, found)
    }
  }

  claim now.is_locked or locks.may_stay_unlocked(now, stations, is_cut)
}

// The tags agree with the names themselves on which two have the same whole or start spelling.
proof fn tags_tell(a: Str, a_tags: Tags, b: Str, b_tags: Tags, is_cut: Bool) {
  require names.have_right_tags(a, a_tags, a, a_tags, is_cut)
  require names.have_right_tags(a, a_tags, b, b_tags, is_cut)
  claim names.have_same_whole_or_start_spelling(a, b, is_cut)
    == a_tags.share_whole_or_start_spelling(b_tags)
}

proof fn locks_follow(
  choices: [Choice],
  locked: [Bool],
  previous: ChannelList,
  scan: ChannelList,
  move: Move,
) {
  require has_every_signal(move.list, scan) and has_locks(move.list, locked)
  require identity.have_ids_and_regions(move.unaided.known, previous.stations)
  require identity.have_ids_and_regions(move.unaided.found, scan.stations)
  require identity.have_ids_and_regions(move.matches.known, previous.stations)
  require identity.have_ids_and_regions(move.matches.found, scan.stations)
  require verdicts.state_choices(move.matches.verdicts, choices, previous, scan)
  require matching.are_leads(move.matches, scan)
  require matching.follows_stations(move.matches.leads, move.matches.found, move.matches.fates)
  require doubts.lists_doubts(move.matches.known, move.matches.found, move.matches.doubts)
  require locks.are_enough(locked, previous, scan, move.unaided)
  require locks.follow_numbers(locked, previous, move.matches)
  claim locks.keeps_locks(previous, move.list, move.matches.fates)
  claim locks.locks_doubtful(previous, move.list, move.matches.doubts)
  claim locks.locks_chosen(choices, previous, scan, move.list)
}
