// Decides which signal of the scan takes over each channel of the old list. An "entry" is a
// position in the old list's stations, and a "signal" is a position in the scan's. An entry's
// "lead" is the scan's station that it goes to, and entries with one lead count as one station.
part proofs/matching

import ./channels { ChannelList, Ids }
import ./doubts { Doubt, find_doubts, lists_doubts, may_be }
import ./identity { Identities, Identity }
import ./likeness { Likeness, NameTest, closeness, rank_is_closeness }
import ./verdicts { Verdicts, fit, is_given, is_spoken_for, leads_to }
import ./slices

// What became of an entry.
pub type Fate =
  | kept(signal: Size)  // This signal takes over its number.
  // Its station has fewer signals now, and is on its lowest number as this one.
  | merged(signal: Size)
  | uncertain  // It wasn't recognized, but nor was a signal that has its name.
  | vanished

// What a signal is to the owner.
pub type Role =
  | heir     // It takes over an entry's number.
  | arrival  // It's the strongest signal of a station that wasn't recognized.
  | spare    // It's any other duplicate.

pub data Matching {
  known: List<Identity>,  // For each entry.
  found: List<Identity>,  // For each signal.
  verdicts: Verdicts,
  leads: List<Ids?>,
  fates: List<Fate>,
  roles: List<Role>,
  doubts: List<Doubt>,
}

// Returns the signal that the owner watches in place of the entry.
pub fn Fate.signal(self) -> Size? {
  match self {
    :kept(signal) | :merged(signal) => signal
    :uncertain | :vanished => none
  }
}

// No signal takes over two numbers.
pub spec fn has_distinct_heirs(fates: [Fate]) -> Bool {
  every later in 0..fates.size {
    every earlier in 0..later {
      fates[later] is not :kept(_) or fates[later] != fates[earlier]
    }
  }
}

// An entry leads where its verdict says. An open one leads to the station that its own has become,
// if there is one.
pub spec fn are_leads(matches: Matching, scan: ChannelList) -> Bool {
  Matching { known, found, verdicts, leads, .. } = matches
  leads.size == known.size and every entry, lead in leads {
    every now: Ids {
      (lead == now) == match verdicts.get(entry) {
        some(verdict) => leads_to(verdict, now, scan)
        none => identity.has_become(known, known[entry].ids, found, now)
      }
    }
  }
}

// A signal that was chosen for a number takes it over, and a number that's gone has vanished.
pub spec fn obeys(verdicts: Verdicts, fates: [Fate]) -> Bool {
  every entry, verdict in verdicts {
    entry < fates.size and match verdict {
      :given(signal) => fates[entry] == :kept(signal)
      :follows(_, _) => fates[entry].signal() is not none
      :gone => fates[entry] == :vanished
    }
  }
}

// An entry has a signal just if it leads to a station, and that's one of the station's signals.
pub spec fn follows_stations(leads: [Ids?], found: [Identity], fates: [Fate]) -> Bool {
  fates.size == leads.size and every entry, fate in fates {
    match fate {
      :kept(signal) | :merged(signal) => signal < found.size and leads[entry] == found[signal].ids
      :uncertain | :vanished => leads[entry] is none
    }
  }
}

// A recognized station only gives up a number if each of its signals is on another one of its own.
pub spec fn merges_only_if_short(leads: [Ids?], found: [Identity], fates: [Fate]) -> Bool {
  fates.size == leads.size and every entry, fate in fates {
    every signal, each in found {
      if fate is :merged(_) and leads[entry] == each.ids {
        any other, lead in leads { fates[other] == :kept(signal) and lead == leads[entry] }
      }
    }
  }
}

// A recognized station keeps its lowest number, and that's where each number that's gone leads.
pub spec fn merges_into_lowest(previous: ChannelList, leads: [Ids?], fates: [Fate]) -> Bool {
  leads.size == previous.stations.size and fates.size == leads.size and every entry, fate in fates {
    if fate is :merged(signal) {
      any lowest, station in previous.stations {
        fates[lowest] == :kept(signal)
          and leads[lowest] == leads[entry]
          and every other, lead in leads {
            lead != leads[entry] or station.number <= previous.stations[other].number
          }
      }
    }
  }
}

// If an entry's edition is still on the air, the entry leads to it, on its own number or its
// station's lowest. The exception is when each of its signals went to a number that's more surely
// that edition, or to a lower one that's as sure. This leaves out the numbers and signals that were
// chosen.
pub spec fn keeps_editions(
  previous: ChannelList,
  known: [Identity],
  found: [Identity],
  verdicts: Verdicts,
  leads: [Ids?],
  fates: [Fate],
) -> Bool {
  known.size == previous.stations.size
    and leads.size == known.size
    and fates.size == known.size
    and every entry, was in known {
      every signal, now in found {
        if leads[entry] == now.ids
            and closeness(was, now) > 0
            and verdicts.get(entry) is not some(:given(_))
            and not is_given(signal, verdicts) {
          (fates[entry].signal() is some(heir)
              and heir < found.size
              and closeness(was, found[heir]) >= closeness(was, now))
            or any rival, other in known {
              fates[rival].signal() == signal
                and leads[rival] == leads[entry]
                and (closeness(other, now) > closeness(was, now)
                  or (closeness(other, now) == closeness(was, now)
                    and previous.stations[rival].number < previous.stations[entry].number))
            }
        }
      }
    }
}

// An entry is uncertain just if there's a signal that it may be.
pub spec fn tells_doubt_from_loss(known: [Identity], found: [Identity], fates: [Fate]) -> Bool {
  fates.size == known.size and every entry, was in known {
    (fates[entry] == :uncertain) == any now in found { may_be(known, was, found, now) }
  }
}

// The two lists, and what has been recognized in them.
type Matcher {
  known: List<Identity>,
  found: List<Identity>,
  leads: List<Ids?>,       // For each entry.
  given: List<Size?>,      // The signal that was chosen for each entry.
  entries: List<Size>,     // In channel order.
  best_first: List<Size>,  // The signals by quality, and then in the scan's channel order.
}
  claim slices.is_order_of(@entries, @known.size) and slices.is_order_of(@best_first, @found.size)
  claim @leads.size == @known.size
  claim @given.size == @known.size and slices.has_no_repeats(@given)
  claim every entry, signal in @given {
    if signal is some(at) { at < @found.size and @leads[entry] == @found[at].ids }
  }

pub fn match_lists(
  previous: ChannelList,
  scan: ChannelList,
  verdicts: Verdicts = Map(),
) -> Matching {
  proved require fit(verdicts, previous, scan)
  claim identical(result.verdicts, verdicts) and obeys(verdicts, result.fates)
  claim result.fates.size == previous.stations.size
  claim has_distinct_heirs(result.fates)
  claim identity.are_faithful(result.known, result.found, previous, scan)
  claim identity.are_open(result.known, result.found, verdicts, scan)
  claim are_leads(result, scan)
  claim follows_stations(result.leads, result.found, result.fates)
  claim merges_only_if_short(result.leads, result.found, result.fates)
  claim merges_into_lowest(previous, result.leads, result.fates)
  claim keeps_editions(previous, result.known, result.found, verdicts, result.leads, result.fates)
  claim lists_doubts(result.known, result.found, result.doubts)
  claim tells_doubt_from_loss(result.known, result.found, result.fates)

  Identities { known, found } = identity.identify(previous, scan, verdicts)
  successor_of = identity.successors(known, found)
  leads: List<Ids?> = List.filled_by(known.size, entry => match verdicts.get(entry) {
    some(verdict) => verdict.lead(scan)
    none => successor_of.get(known[entry].ids)
  })

  given: List<Size?> = List.filled_by(known.size, entry => {
    if verdicts.get(entry) is some(:given(signal)) { signal } else { none }
  })

  signals = scan.in_channel_order()
  matcher = Matcher {
    known,
    found,
    leads,
    given,
    entries: previous.in_channel_order(),
    best_first: signals.sorted_by(signal => -scan.frequency_of(scan.stations[signal]).quality),
  }

  heirs = matcher.share_out(matcher.entries)
  doubts = find_doubts(matcher.known, matcher.found, successor_of, matcher.entries, signals)
  proof lowest_has_signal(matcher, previous, scan, verdicts)
  fates = matcher.fates(heirs, doubts)
  proof shortage_is_real(matcher, heirs, fates)
  proof lowest_is_kept(matcher, previous, heirs, fates)
  proof editions_stay(matcher, previous, verdicts, heirs, fates)

  roles = matcher.roles(heirs)
  Matching { known: matcher.known, found: matcher.found, verdicts, leads, fates, roles, doubts }
}

// The signal is one of the station that the entry leads to.
spec fn Matcher.succeeds_to(self, signal: Size, entry: Size) -> Bool {
  entry < @known.size and signal < @found.size and @leads[entry] == @found[signal].ids
}

// Neither was chosen, and they have this likeness.
spec fn Matcher.is_alike(self, likeness: Likeness, signal: Size, entry: Size) -> Bool {
  ids = @found.get(signal)?.ids else return false
  @succeeds_to(signal, entry)
    and @given[entry] is none
    and not @given.has(signal)
    and likeness.holds(ids, @known[entry], @found[signal])
}

// Each heir is a signal of its entry's station, and takes over just that entry's number. A chosen
// signal is its entry's heir.
spec fn Matcher.are_successors(self, heirs: [Size?]) -> Bool {
  heirs.size == @known.size and slices.has_no_repeats(heirs) and every entry, heir in heirs {
    (@given[entry] is none or heir == @given[entry])
      and if heir is some(signal) { @succeeds_to(signal, entry) } else { true }
  }
}

// A claimant has an heir, unless its station's signals all went to others.
spec fn Matcher.leaves_none_waiting(self, claimants: [Size], heirs: [Size?]) -> Bool {
  heirs.size == @known.size and every entry in claimants {
    every signal in 0..@found.size {
      if @succeeds_to(signal, entry) and heirs[entry] is none { heirs.has(signal) }
    }
  }
}

// A claimant only goes without if each signal with this likeness was taken `before`, or went to an
// earlier one.
spec fn Matcher.serves_in_order(
  self,
  likeness: Likeness,
  claimants: [Size],
  before: [Size?],
  heirs: [Size?],
) -> Bool {
  heirs.size == @known.size and every place, entry in claimants {
    every signal in 0..@found.size {
      if heirs[entry] is none and @is_alike(likeness, signal, entry) {
        before.has(signal) or any earlier in 0..place { heirs[claimants[earlier]] == signal }
      }
    }
  }
}

// The only change is that claimants with no heir got one with this likeness.
spec fn Matcher.only_adds(
  self,
  likeness: Likeness,
  claimants: [Size],
  before: [Size?],
  heirs: [Size?],
) -> Bool {
  heirs.size == before.size and every entry, heir in before {
    heirs[entry] == heir
      or (heir is none
        and claimants.has(entry)
        and heirs[entry] is some(signal)
        and @is_alike(likeness, signal, entry))
  }
}

// Their closeness, or 0 if the signal is another station's, or either was chosen.
spec fn Matcher.closeness_of(self, signal: Size, entry: Size) -> Int {
  if @is_alike(:anywhere(:any_name), signal, entry) {
    closeness(@known[entry], @found[signal])
  } else {
    0
  }
}

// No claimant settles for less than a signal that's closer than `floor`, unless that went to a
// closer entry, or to an earlier one that's as close.
spec fn Matcher.serves_closest(self, claimants: [Size], heirs: [Size?], floor: Int) -> Bool {
  heirs.size == @known.size and every place, entry in claimants {
    every signal in 0..@found.size {
      wanted = @closeness_of(signal, entry)
      if wanted > floor {
        (heirs[entry] is some(heir) and @closeness_of(heir, entry) >= wanted)
          or (any rival, heir in heirs { heir == signal and @closeness_of(signal, rival) > wanted })
          or any earlier in 0..place {
            heirs[claimants[earlier]] == signal
              and @closeness_of(signal, claimants[earlier]) >= wanted
          }
      }
    }
  }
}

// Shares the unchosen signals among these entries, which choose in this order, and returns each
// entry's heir. All of them try for a close likeness before any settles for less, so that none
// takes the edition that belongs on another number.
fn Matcher.share_out(self, claimants: [Size]) -> List<Size?> {
  proved require every entry in claimants { entry < @known.size }
  claim @are_successors(result) and @leaves_none_waiting(claimants, result)
  claim @serves_closest(claimants, result, floor: 0)
  claim every entry, heir in result { heir == @given[entry] or claimants.has(entry) }

  var heirs = copy @given, taken = Set.of(@given.filter_map(signal => signal))
  for round, name_test in NameTest.all {
    // Only claimants gain an heir, and the closest signals are given out first.
    invariant every entry, heir in heirs { heir == @given[entry] or claimants.has(entry) }
    invariant @are_successors(heirs)
      and @is_ready_for(NameTest.all.get(round)?.rank else 0, claimants, heirs)

    spec before = heirs
    @offer(:in_region(name_test), claimants, edit heirs, edit taken)
    proof round_serves_closest(self, name_test, claimants, before, heirs)
  }

  for name_test in NameTest.all {
    invariant every entry, heir in heirs { heir == @given[entry] or claimants.has(entry) }
    invariant @are_successors(heirs) and @serves_closest(claimants, heirs, floor: 0)

    @offer(:anywhere(name_test), claimants, edit heirs, edit taken)
  }

  heirs
}

// Gives each claimant that has no heir yet the best free signal with this likeness, if there is
// one.
fn Matcher.offer(
  self,
  likeness: Likeness,
  claimants: [Size],
  edit heirs: List<Size?>,
  edit taken: Set<Size>,
) {
  proved require every entry in claimants { entry < @known.size }
  proved require @are_successors(heirs)
    and every signal: Size { taken.has(signal) == heirs.has(signal) }
  claim @are_successors(heirs) and every signal: Size { taken.has(signal) == heirs.has(signal) }
  claim @only_adds(likeness, claimants, old heirs, heirs)
  claim @serves_in_order(likeness, claimants, old heirs, heirs)
  claim if likeness == :anywhere(:any_name) { @leaves_none_waiting(claimants, heirs) }

  is_needed = claimants.any(entry => heirs[entry] is none and @leads[entry] is not none)
  if not is_needed { return }

  var offers =
    @best_first.reversed().group_by(signal => likeness.traits(@found[signal].ids, @found[signal]))

  for at, entry in claimants {
    invariant @are_successors(heirs)
      and every signal: Size { taken.has(signal) == heirs.has(signal) }
    invariant every each, heir in old heirs {
      heirs[each] == heir
        or (heir is none
          and claimants[..at].has(each)
          and heirs[each] is some(signal)
          and @is_alike(likeness, signal, each))
    }

    invariant every traits, group in offers {
      every signal in group {
        signal < @found.size and likeness.traits(@found[signal].ids, @found[signal]) == traits
      }
    }

    invariant every signal, each in @found {
      taken.has(signal)
        or (offers.get(likeness.traits(each.ids, each)) is some(group) and group.has(signal))
    }

    invariant every signal in taken {
      (old heirs).has(signal) or any earlier in 0..at { heirs[claimants[earlier]] == signal }
    }

    invariant every place in 0..at {
      every signal in 0..@found.size {
        if heirs[claimants[place]] is none and @is_alike(likeness, signal, claimants[place]) {
          (old heirs).has(signal) or any earlier in 0..place { heirs[claimants[earlier]] == signal }
        }
      }
    }

    if heirs[entry] is not none { continue }
    lead = @leads[entry] else continue
    wanted = likeness.traits(lead, @known[entry]) else continue
    edit offered = offers.get(wanted) else continue
    heirs[entry] = take_last_free(edit offered, edit taken)

    // An entry only goes without if every signal that would do was taken before its turn.
    prove every signal in 0..@found.size {
      if heirs[entry] is none and @is_alike(likeness, signal, entry) {
        (old heirs).has(signal) or any earlier in 0..at { heirs[claimants[earlier]] == signal }
      }
    }
  }
}

fn take_last_free(edit offered: List<Size>, edit taken: Set<Size>) -> Size? {
  claim if result is some(signal) { taken.has(signal) and not (old taken).has(signal) }
  claim every signal: Size {
    taken.has(signal) == ((old taken).has(signal) or result == signal)
  }

  claim if result is some(signal) { (old offered).has(signal) } else { offered.is_empty() }
  claim every signal in offered { (old offered).has(signal) }
  claim every signal in old offered { offered.has(signal) or taken.has(signal) }

  while offered.pop() is some(signal) {
    if taken.add(signal) { return signal }
  }

  none
}

// A station's entry with the lowest number, and the signal that takes that number over.
data Lowest { entry: Size, signal: Size }

// No other entry that leads to this station comes earlier in channel order.
spec fn Matcher.is_lowest(self, entry: Size, ids: Ids) -> Bool {
  any place in 0..@entries.size {
    @entries[place] == entry
      and @leads[entry] == ids
      and every earlier in 0..place { @leads[@entries[earlier]] != ids }
  }
}

// A station's lowest number was given a signal, or there's one that wasn't given to any.
spec fn Matcher.has_signal_for_lowest(self) -> Bool {
  every entry, lead in @leads {
    if lead is some(ids) and @is_lowest(entry, ids) and @given[entry] is none {
      any signal in 0..@found.size { @succeeds_to(signal, entry) and not @given.has(signal) }
    }
  }
}

// Returns the lowest number that leads to each station. One that was left without an heir gets the
// unchosen signal that it would have chosen as the station's only number.
fn Matcher.lowest_numbers(self, heirs: [Size?]) -> Map<Ids, Lowest> {
  proved require @are_successors(heirs) and @has_signal_for_lowest()
  claim every ids, lowest in result {
    @is_lowest(lowest.entry, ids)
      and @succeeds_to(lowest.signal, lowest.entry)
      and (heirs[lowest.entry] is none or heirs[lowest.entry] == lowest.signal)
      and (@given[lowest.entry] is not none or not @given.has(lowest.signal))
  }

  claim every lead in @leads {
    if lead is some(ids) { result.has(ids) }
  }

  var first_entries = Map<Ids, Size>()
  for at, entry in @entries {
    invariant every ids, first in first_entries { @is_lowest(first, ids) }
    invariant every earlier in 0..at {
      if @leads[@entries[earlier]] is some(ids) { first_entries.has(ids) }
    }

    _ = first_entries.get_or_insert(@leads[entry] else continue, entry)
  }

  left_out = first_entries.values().filter(entry => heirs[entry] is none)
  alone = @share_out(left_out)

  // No two of them compete, since each leads to another station.
  prove every a in left_out {
    every b in left_out {
      if @leads[a] == @leads[b] { a == b }
    }
  }

  // So each gets one of its station's unchosen signals, if there is one.
  prove every entry in left_out {
    every signal in 0..@found.size {
      if @succeeds_to(signal, entry) and not @given.has(signal) { alone[entry] is not none }
    }
  }

  // And there is, so the panic below can't happen.
  prove every _, entry in first_entries { heirs[entry] is not none or alone[entry] is not none }

  var lowest = Map<Ids, Lowest>()
  for ids, entry in first_entries {
    invariant every each, _ in first_entries { _rest.has(each) or lowest.has(each) }

    lowest[ids] = Lowest {
      entry,
      signal: heirs[entry] else alone[entry] else panic("choices leave it a signal"),
    }
  }

  lowest
}

// Each recognized entry leads to its heir if it has one. It keeps its number too, unless its
// station's lowest number had no heir and took that one.
spec fn Matcher.are_settled(self, heirs: [Size?], fates: [Fate]) -> Bool {
  heirs.size == @known.size and fates.size == heirs.size and every entry, fate in fates {
    match fate {
      :kept(signal) => @succeeds_to(signal, entry) and (heirs[entry] else signal) == signal
      :merged(signal) => @succeeds_to(signal, entry)
        and (heirs[entry] else signal) == signal
        and any lowest in 0..fates.size {
          fates[lowest] == :kept(signal)
            and @is_lowest(lowest, @found[signal].ids)
            and (heirs[entry] is none or heirs[lowest] is none)
        }
      :uncertain | :vanished => heirs[entry] is none and @leads[entry] is none
    }
  }
}

// An entry that may be some signal leads nowhere.
spec fn Matcher.leaves_doubts_open(self) -> Bool {
  every entry, was in @known {
    every now in @found {
      if may_be(@known, was, @found, now) { @leads[entry] is none }
    }
  }
}

fn Matcher.fates(self, heirs: [Size?], doubts: [Doubt]) -> List<Fate> {
  proved require @are_successors(heirs) and @has_signal_for_lowest()
  claim every entry, signal in @given {
    if signal is some(at) { result[entry] == :kept(at) }
  }

  claim @are_settled(heirs, result) and has_distinct_heirs(result)
  claim if @leaves_doubts_open() and lists_doubts(@known, @found, doubts) {
    tells_doubt_from_loss(@known, @found, result)
  }

  in_doubt = Set.of(doubts.flat_map(doubt => doubt.entries))
  lowest_numbers = @lowest_numbers(heirs)
  List.filled_by(heirs.size, entry => {
    lead = @leads[entry] else {
      return if in_doubt.has(entry) { Fate.uncertain } else { :vanished }
    }

    lowest = lowest_numbers.get(lead) else panic("each lead has a lowest number")
    if entry == lowest.entry { return :kept(lowest.signal) }

    // The lowest number may have taken this entry's heir.
    if heirs[entry] is some(signal) and signal != lowest.signal { return :kept(signal) }
    :merged(lowest.signal)
  })
}

fn Matcher.roles(self, heirs: [Size?]) -> List<Role> {
  var roles = List.filled(@found.size, Role.spare), seen = Set.of(@leads)
  for signal in @best_first {
    if seen.add(@found[signal].ids) { roles[signal] = :arrival }
  }

  for heir in heirs { roles[heir else continue] = :heir }
  roles
}
