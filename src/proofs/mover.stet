// How the rules that only read the lists follow from the steps of a move. None of this is built.
part of mover

proof fn others_stay(choices: [Choice], previous: ChannelList, scan: ChannelList, move: Move) {
  require has_every_signal(move.list, scan) and keeps_numbers(previous, move)
  require verdicts.state_choices(move.matches.verdicts, choices, previous, scan)
  require verdicts.follow_lowest(move.matches.verdicts, previous)
  require identity.have_ids_and_regions(move.matches.known, previous.stations)
  require identity.have_ids_and_regions(move.matches.found, scan.stations)
  require identity.are_open(move.matches.known, move.matches.found, move.matches.verdicts, scan)
  require matching.are_leads(move.matches, scan)
  require matching.follows_stations(move.matches.leads, move.matches.found, move.matches.fates)
  require matching.merges_into_lowest(previous, move.matches.leads, move.matches.fates)
  claim stays_in_place(choices, previous, scan, move.list)

  matches = move.matches
  prove every entry, was in previous.stations {
    if is_left_alone(was.ids, choices, previous, scan) {
      matches.verdicts.get(entry) is not some(:given(_)) and matches.verdicts.get(entry) != :gone
    }
  }

  prove every entry, was in previous.stations {
    if is_left_alone(was.ids, choices, previous, scan) { not matches.verdicts.has(entry) }
  }

  prove every was in previous.stations {
    every _, verdict in matches.verdicts {
      if is_left_alone(was.ids, choices, previous, scan) and verdict is :given(_) {
        not verdicts.leads_to(verdict, was.ids, scan)
      }
    }
  }

  prove every entry, _ in previous.stations {
    if matches.verdicts.get(entry) is some(:follows(signal, _)) {
      verdicts.is_given(signal, matches.verdicts)
    }
  }

  prove every entry, verdict in matches.verdicts {
    entry < previous.stations.size and matches.verdicts.get(entry) == verdict
  }

  prove every entry, verdict in matches.verdicts {
    if verdict.signal() is some(signal) { verdicts.is_given(signal, matches.verdicts) }
  } by {
    prove entry < previous.stations.size
    was = previous.stations[entry]
    prove if verdict is :follows(followed, _) {
      verdicts.is_lowest_given(followed, was.ids, matches.verdicts, previous)
    }
  }

  prove every was in previous.stations {
    if is_left_alone(was.ids, choices, previous, scan) {
      not verdicts.is_spoken_for(was.ids, matches.verdicts, scan)
    }
  }

  prove every was in previous.stations {
    if is_left_alone(was.ids, choices, previous, scan)
        and (any now in move.list.stations { now.ids == was.ids }) {
      identity.has_station(matches.known, was.ids) and identity.has_station(matches.found, was.ids)
    }
  }

  prove every was in previous.stations {
    every other, each in previous.stations {
      if is_left_alone(was.ids, choices, previous, scan)
          and (any now in move.list.stations { now.ids == was.ids }) {
        (matches.leads[other] == was.ids) == (each.ids == was.ids)
      }
    }
  }

  prove every entry, was in previous.stations {
    is_lowest = every other in previous.stations {
      other.ids != was.ids or was.number <= other.number
    }

    if is_lowest
        and is_left_alone(was.ids, choices, previous, scan)
        and (any now in move.list.stations { now.ids == was.ids }) {
      matches.fates[entry] is :kept(signal)
        and signal < scan.stations.size
        and move.list.stations[signal].ids == was.ids
    }
  }
}

spec fn has_locks(list: ChannelList, locked: [Bool]) -> Bool {
  locked.size == list.stations.size
    and every signal, now in list.stations { now.is_locked == locked[signal] }
}

proof fn locks_hold(locked: [Bool], previous: ChannelList, scan: ChannelList, move: Move) {
  require has_every_signal(move.list, scan) and has_locks(move.list, locked)
  require identity.are_faithful(move.unaided.known, move.unaided.found, previous, scan)
  require locks.are_enough(locked, previous, scan, move.unaided)
  claim locks_namesakes(previous, move.list)
}

proof fn locks_follow(
  choices: [Choice],
  locked: [Bool],
  previous: ChannelList,
  scan: ChannelList,
  move: Move,
) {
  require has_every_signal(move.list, scan) and has_locks(move.list, locked)
  require identity.have_ids_and_regions(move.unaided.known, previous.stations)
  require identity.have_ids_and_regions(move.unaided.found, scan.stations)
  require identity.have_ids_and_regions(move.matches.known, previous.stations)
  require identity.have_ids_and_regions(move.matches.found, scan.stations)
  require verdicts.state_choices(move.matches.verdicts, choices, previous, scan)
  require matching.are_leads(move.matches, scan)
  require matching.follows_stations(move.matches.leads, move.matches.found, move.matches.fates)
  require matching.lists_doubts(move.matches.known, move.matches.found, move.matches.doubts)
  require locks.are_enough(locked, previous, scan, move.unaided)
  require locks.follow_numbers(locked, previous, move.matches)
  claim keeps_locks(previous, move)
  claim locks_doubtful(previous, move)
  claim locks_chosen(choices, previous, scan, move.list)

  prove every choice in choices {
    every entry, was in previous.stations {
      every chosen in scan.stations {
        if choice.number == was.number and choice.scan_number == chosen.number {
          move.matches.leads[entry] == chosen.ids
        }
      }
    }
  }
}
