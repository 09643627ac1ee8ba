// Works out what the choices say of each channel of the old list, and refuses those that don't fit
// the two lists. An "entry" is a position in the old list's stations, and a "signal" is a position
// in the scan's.
import ./channels { ChannelList, Ids, Number }
import ./choices { Choice, Choices, Refusal }
import ./slices

pub type Verdict =
  | given(signal: Size)  // This very signal was chosen for it.
  // It has no choice, and goes to the station of the signal that was chosen on this line.
  | follows(signal: Size, line: Int)
  | gone

// The entries that aren't here are "open", and are left to the matching.
pub type Verdicts = Map<Size, Verdict>

// Returns a signal of the station that the entry goes to.
pub fn Verdict.signal(self) -> Size? {
  match self {
    :given(signal) | :follows(signal, _) => signal
    :gone => none
  }
}

// Returns the scan's station that the entry goes to.
pub fn Verdict.lead(self, scan: ChannelList) -> Ids? { scan.stations[try @signal()].ids }

pub spec fn is_given(signal: Size, verdicts: Verdicts) -> Bool {
  any _, verdict in verdicts { verdict == :given(signal) }
}

// Some verdict leads to this station of the scan.
pub spec fn is_spoken_for(ids: Ids, verdicts: Verdicts, scan: ChannelList) -> Bool {
  any _, verdict in verdicts { leads_to(verdict, ids, scan) }
}

pub spec fn leads_to(verdict: Verdict, ids: Ids, scan: ChannelList) -> Bool {
  verdict.signal() is some(signal)
    and signal < scan.stations.size
    and scan.stations[signal].ids == ids
}

spec fn has_number(list: ChannelList, number: Number) -> Bool {
  any station in list.stations { station.number == number }
}

pub spec fn is_in_lists(choice: Choice, previous: ChannelList, scan: ChannelList) -> Bool {
  has_number(previous, choice.number)
    and if choice.scan_number is some(number) { has_number(scan, number) } else { true }
}

spec fn states(verdict: Verdict?, choice: Choice, scan: ChannelList) -> Bool {
  match verdict {
    some(:given(signal)) =>
      signal < scan.stations.size and choice.scan_number == scan.stations[signal].number
    some(:gone) => choice.scan_number is none
    some(:follows(_, _)) | none => false
  }
}

// Each choice is the verdict on its number, and there are no others but those that follow.
pub spec fn state_choices(
  verdicts: Verdicts,
  choices: [Choice],
  previous: ChannelList,
  scan: ChannelList,
) -> Bool {
  (every choice in choices {
    any entry, was in previous.stations {
      was.number == choice.number and states(verdicts.get(entry), choice, scan)
    }
  })
    and every entry, verdict in verdicts {
      entry < previous.stations.size
        and (verdict is :follows(_, _) or any choice in choices {
          previous.stations[entry].number == choice.number and states(verdict, choice, scan)
        })
    }
}

// This signal was given to the lowest of a station's numbers that was given any.
pub spec fn is_lowest_given(
  signal: Size,
  ids: Ids,
  verdicts: Verdicts,
  previous: ChannelList,
) -> Bool {
  any leader, was in previous.stations {
    was.ids == ids
      and verdicts.get(leader) == :given(signal)
      and every other, each in previous.stations {
        each.ids != ids or verdicts.get(other) is not some(:given(_)) or was.number <= each.number
      }
  }
}

// A number with no choice follows its station's lowest that was given a signal, if any was.
pub spec fn follow_lowest(verdicts: Verdicts, previous: ChannelList) -> Bool {
  every entry, was in previous.stations {
    match verdicts.get(entry) {
      some(:follows(signal, _)) => is_lowest_given(signal, was.ids, verdicts, previous)
      some(:given(_)) | some(:gone) => true
      none => every other, each in previous.stations {
        each.ids != was.ids or verdicts.get(other) is not some(:given(_))
      }
    }
  }
}

// The entry is the lowest number that leads to its station, and every signal was chosen for others.
pub spec fn is_left_empty(
  entry: Size,
  verdicts: Verdicts,
  previous: ChannelList,
  scan: ChannelList,
) -> Bool {
  some(:follows(followed, _)) = verdicts.get(entry) else return false
  ids = scan.stations.get(followed)?.ids else return false
  entry < previous.stations.size
    and (every other, was in previous.stations {
      if verdicts.get(other) is some(verdict) and leads_to(verdict, ids, scan) {
        previous.stations[entry].number <= was.number
      }
    })
    and every signal, now in scan.stations { now.ids != ids or is_given(signal, verdicts) }
}

// The verdicts are about these lists, and each can be obeyed.
pub spec fn fit(verdicts: Verdicts, previous: ChannelList, scan: ChannelList) -> Bool {
  (every entry, verdict in verdicts {
    entry < previous.stations.size
      and (verdict.signal() else -1) < scan.stations.size
      and not is_left_empty(entry, verdicts, previous, scan)
  })
    and every entry, verdict in verdicts {
      every other, each in verdicts {
        entry == other or verdict is not :given(_) or verdict != each
      }
    }
}

// Each number is in its list, and no lowest number is left empty.
pub spec fn can_be_obeyed(choices: [Choice], previous: ChannelList, scan: ChannelList) -> Bool {
  (every choice in choices { is_in_lists(choice, previous, scan) }) and every verdicts: Verdicts {
    if state_choices(verdicts, choices, previous, scan) and follow_lowest(verdicts, previous) {
      every entry, _ in verdicts { not is_left_empty(entry, verdicts, previous, scan) }
    }
  }
}

pub fn resolve(choices: Choices, previous: ChannelList, scan: ChannelList) -> Verdicts {
  claim if succeeds { state_choices(result, choices.all, previous, scan) }
  claim if succeeds {
    follow_lowest(result, previous) and fit(result, previous, scan)
  }

  claim if choices.all.is_empty() { succeeds and result.is_empty() }
  claim if can_be_obeyed(choices.all, previous, scan) { succeeds }

  if choices.all.is_empty() { return Map() }

  (entry_on, signal_on) = (previous.positions_by_number(), scan.positions_by_number())
  var verdicts = Verdicts(), lines = Map<Size, Int>()
  for at, choice in choices.all {
    invariant state_choices(verdicts, choices.all[..at], previous, scan)
    invariant every _, verdict in verdicts { verdict is not :follows(_, _) }

    Choice { line, number, scan_number } = choice
    entry = entry_on.get(number) else fail Refusal { line, problem: :no_such_number(number) }
    prove not verdicts.has(entry)
    verdicts[entry] = if scan_number is some(wanted) {
      :given(signal_on.get(wanted)
        else fail Refusal { line, problem: :no_such_scan_number(wanted) })
    } else {
      :gone
    }

    lines[entry] = line
    prove states(verdicts.get(entry), choice, scan)
  }

  add_followers(edit verdicts, lines, previous)
  prove state_choices(verdicts, choices.all, previous, scan)
  prove every entry, _ in previous.stations {
    if verdicts.get(entry) is some(:given(signal)) { signal < scan.stations.size }
  }

  prove every entry, _ in previous.stations {
    if verdicts.get(entry) is some(:follows(signal, _)) { signal < scan.stations.size }
  }

  prove every entry, verdict in verdicts { (verdict.signal() else -1) < scan.stations.size } by {
    prove entry < previous.stations.size
    spec was = previous.stations[entry]
    prove if verdict is :follows(signal, _) { is_lowest_given(signal, was.ids, verdicts, previous) }
  }

  refuse_empty_lowest(verdicts, previous, scan)
  verdicts
}

// `lines` has the line of each entry's choice.
fn add_followers(edit verdicts: Verdicts, lines: Map<Size, Int>, previous: ChannelList) {
  proved require every _, verdict in verdicts { verdict is not :follows(_, _) }
  claim follow_lowest(verdicts, previous)
  claim only_adds_followers(old verdicts, verdicts, previous)

  order = previous.in_channel_order()
  var for_station = Map<Ids, Verdict>()
  for at, entry in order {
    invariant every earlier in 0..at {
      if verdicts.get(order[earlier]) is some(:given(_)) {
        for_station.has(previous.stations[order[earlier]].ids)
      }
    }

    invariant every ids, verdict in for_station {
      verdict is :follows(signal, _) and is_lowest_given(signal, ids, verdicts, previous)
    }

    some(:given(signal)) = verdicts.get(entry) else continue
    line = lines.get(entry) else panic("each choice has a line")
    prove for_station.has(previous.stations[entry].ids)
      or is_lowest_given(signal, previous.stations[entry].ids, verdicts, previous)
    _ = for_station.get_or_insert(previous.stations[entry].ids, :follows(signal, line))
  }

  prove every entry, was in previous.stations {
    if verdicts.get(entry) is some(:given(_)) { for_station.has(was.ids) }
  }

  for entry, was in previous.stations {
    invariant every each: Size {
      verdicts.get(each)
        == if (old verdicts).has(each) or each >= entry {
          (old verdicts).get(each)
        } else {
          for_station.get(previous.stations[each].ids)
        }
    }

    if not verdicts.has(entry) { verdicts[entry] = for_station.get(was.ids) else continue }
  }

  prove every ids, verdict in for_station {
    verdict is :follows(signal, _) and is_lowest_given(signal, ids, verdicts, previous)
  }
}

spec fn only_adds_followers(before: Verdicts, after: Verdicts, previous: ChannelList) -> Bool {
  every entry: Size {
    after.get(entry) == before.get(entry)
      or (entry < previous.stations.size
        and not before.has(entry)
        and after.get(entry) is some(:follows(_, _)))
  }
}

fn refuse_empty_lowest(verdicts: Verdicts, previous: ChannelList, scan: ChannelList) {
  claim fails
    == any entry in 0..previous.stations.size { is_left_empty(entry, verdicts, previous, scan) }

  given = Set.of(verdicts.values())
  unchosen = slices.positions(scan.stations).filter(signal => not given.has(:given(signal)))
  with_unchosen = Set.of(unchosen.map(signal => scan.stations[signal].ids))
  prove every ids: Ids {
    with_unchosen.has(ids)
      == any signal, now in scan.stations { now.ids == ids and not is_given(signal, verdicts) }
  }

  order = previous.in_channel_order()
  var seen = Set<Ids>()
  for at, entry in order {
    invariant every ids: Ids {
      seen.has(ids) == any earlier in 0..at {
        verdicts.get(order[earlier]) is some(each) and leads_to(each, ids, scan)
      }
    }

    invariant every earlier in 0..at { not is_left_empty(order[earlier], verdicts, previous, scan) }

    verdict = verdicts.get(entry) else continue
    lead = verdict.lead(scan) else continue
    is_lowest = seen.add(lead)
    if is_lowest and verdict is :follows(_, line) and not with_unchosen.has(lead) {
      fail Refusal { line, problem: :no_signal_left(previous.stations[entry].number) }
    }
  }

  prove every entry in 0..previous.stations.size {
    not is_left_empty(entry, verdicts, previous, scan)
  } by {
    prove order.has(entry)
  }
}
