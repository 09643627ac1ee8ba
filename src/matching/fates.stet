// Settles each entry's fate and each signal's role, once the signals have been shared out.
part of matching

// A station's entry with the lowest number, and the signal that takes that number over.
data Lowest { entry: Size, signal: Size }

// No other entry that leads to this station comes earlier in channel order.
spec fn Matcher.is_lowest(self, entry: Size, ids: Ids) -> Bool {
  any place in 0..@entries.size {
    @entries[place] == entry
      and @leads[entry] == ids
      and every earlier in 0..place { @leads[@entries[earlier]] != ids }
  }
}

// A station's lowest number was given a signal, or there's one that wasn't given to any.
spec fn Matcher.has_signal_for_lowest(self) -> Bool {
  every entry, lead in @leads {
    if lead is some(ids) and @is_lowest(entry, ids) and @given[entry] is none {
      any signal in 0..@found.size { @succeeds_to(signal, entry) and not @given.has(signal) }
    }
  }
}

// Returns the lowest number that leads to each station. One that was left without an heir gets the
// unchosen signal that it would have chosen as the station's only number.
fn Matcher.lowest_numbers(self, heirs: [Size?]) -> Map<Ids, Lowest> {
  proved require @are_successors(heirs) and @has_signal_for_lowest()
  claim every ids, lowest in result {
    @is_lowest(lowest.entry, ids)
      and @succeeds_to(lowest.signal, lowest.entry)
      and (heirs[lowest.entry] is none or heirs[lowest.entry] == lowest.signal)
      and (@given[lowest.entry] is not none or not @given.has(lowest.signal))
  }

  claim every lead in @leads {
    if lead is some(ids) { result.has(ids) }
  }

  var first_entries = Map<Ids, Size>()
  for at, entry in @entries {
    invariant every ids, first in first_entries { @is_lowest(first, ids) }
    invariant every earlier in 0..at {
      if @leads[@entries[earlier]] is some(ids) { first_entries.has(ids) }
    }

    _ = first_entries.get_or_insert(@leads[entry] else continue, entry)
  }

  left_out = first_entries.values().filter(entry => heirs[entry] is none)
  alone = @share_out(left_out)

  // No two of them compete, since each leads to another station.
  prove every a in left_out {
    every b in left_out {
      if @leads[a] == @leads[b] { a == b }
    }
  }

  // So each gets one of its station's unchosen signals, if there is one.
  prove every entry in left_out {
    every signal in 0..@found.size {
      if @succeeds_to(signal, entry) and not @given.has(signal) { alone[entry] is not none }
    }
  }

  // And there is, so the panic below can't happen.
  prove every _, entry in first_entries { heirs[entry] is not none or alone[entry] is not none }

  var lowest = Map<Ids, Lowest>()
  for ids, entry in first_entries {
    invariant every each, _ in first_entries { _rest.has(each) or lowest.has(each) }

    lowest[ids] = Lowest {
      entry,
      signal: heirs[entry] else alone[entry] else panic("choices leave it a signal"),
    }
  }

  lowest
}

// Each recognized entry leads to its heir if it has one. It keeps its number too, unless its
// station's lowest number had no heir and took that one.
spec fn Matcher.are_settled(self, heirs: [Size?], fates: [Fate]) -> Bool {
  heirs.size == @known.size and fates.size == heirs.size and every entry, fate in fates {
    match fate {
      :kept(signal) => @succeeds_to(signal, entry) and (heirs[entry] else signal) == signal
      :merged(signal) => @succeeds_to(signal, entry)
        and (heirs[entry] else signal) == signal
        and any lowest in 0..fates.size {
          fates[lowest] == :kept(signal)
            and @is_lowest(lowest, @found[signal].ids)
            and (heirs[entry] is none or heirs[lowest] is none)
        }
      :uncertain | :vanished => heirs[entry] is none and @leads[entry] is none
    }
  }
}

// An entry that may be some signal leads nowhere.
spec fn Matcher.leaves_doubts_open(self) -> Bool {
  every entry, was in @known {
    every now in @found {
      if may_be(@known, was, @found, now) { @leads[entry] is none }
    }
  }
}

fn Matcher.fates(self, heirs: [Size?], doubts: [Doubt]) -> List<Fate> {
  proved require @are_successors(heirs) and @has_signal_for_lowest()
  claim every entry, signal in @given {
    if signal is some(at) { result[entry] == :kept(at) }
  }

  claim @are_settled(heirs, result) and has_distinct_heirs(result)
  claim if @leaves_doubts_open() and lists_doubts(@known, @found, doubts) {
    tells_doubt_from_loss(@known, @found, result)
  }

  in_doubt = Set.of(doubts.flat_map(doubt => doubt.entries))
  lowest_numbers = @lowest_numbers(heirs)
  List.filled_by(heirs.size, entry => {
    lead = @leads[entry] else {
      return if in_doubt.has(entry) { Fate.uncertain } else { :vanished }
    }

    lowest = lowest_numbers.get(lead) else panic("each lead has a lowest number")
    if entry == lowest.entry { return :kept(lowest.signal) }

    // The lowest number may have taken this entry's heir.
    if heirs[entry] is some(signal) and signal != lowest.signal { return :kept(signal) }
    :merged(lowest.signal)
  })
}

fn Matcher.roles(self, heirs: [Size?]) -> List<Role> {
  var roles = List.filled(@found.size, Role.spare), seen = Set.of(@leads)
  for signal in @best_first {
    if seen.add(@found[signal].ids) { roles[signal] = :arrival }
  }

  for heir in heirs { roles[heir else continue] = :heir }
  roles
}
