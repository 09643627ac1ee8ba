// How the rules of a matching follow from the way that the signals were shared out. None of this is
// built.
part of matching

// The matcher's entries are the old list's, in channel order.
spec fn Matcher.is_about(self, previous: ChannelList) -> Bool {
  identity.have_ids_and_regions(@known, previous.stations) and every later in 0..@entries.size {
    every earlier in 0..later {
      previous.stations[@entries[earlier]].number < previous.stations[@entries[later]].number
    }
  }
}

// The signals that the matcher has as given are those of the verdicts.
spec fn Matcher.is_given_by(self, verdicts: Verdicts) -> Bool {
  (every entry, _ in verdicts { entry < @given.size }) and every entry, given in @given {
    every signal: Size { (given == signal) == (verdicts.get(entry) == :given(signal)) }
  }
}

proof fn given_agrees(matcher: Matcher, verdicts: Verdicts) {
  require matcher.is_given_by(verdicts)
  claim every signal: Size { matcher.given.has(signal) == is_given(signal, verdicts) }

  prove every entry, verdict in verdicts {
    if verdict is :given(signal) { matcher.given[entry] == signal }
  }
}

proof fn lowest_has_signal(
  matcher: Matcher,
  previous: ChannelList,
  scan: ChannelList,
  verdicts: Verdicts,
) {
  require matcher.is_about(previous) and matcher.is_given_by(verdicts)
  require fit(verdicts, previous, scan)
    and identity.have_ids_and_regions(matcher.found, scan.stations)
  require every entry, lead in matcher.leads {
    every now: Ids {
      match verdicts.get(entry) {
        some(verdict) => (lead == now) == leads_to(verdict, now, scan)
        none => lead != now
          or (identity.has_station(matcher.found, now) and not is_spoken_for(now, verdicts, scan))
      }
    }
  }

  claim matcher.has_signal_for_lowest()

  given_agrees(matcher, verdicts)
  prove every entry, lead in matcher.leads {
    every other, each in matcher.leads {
      if lead is some(ids) and matcher.is_lowest(entry, ids) and each == lead {
        previous.stations[entry].number <= previous.stations[other].number
      }
    }
  }
}

// The signals that are closer than `rank` have been given out, and until the ranks end, no others.
spec fn Matcher.is_ready_for(self, rank: Int, claimants: [Size], heirs: [Size?]) -> Bool {
  @serves_closest(claimants, heirs, floor: rank) and every entry, heir in heirs {
    if rank > 0 and heir is some(signal) and @given[entry] is none {
      @closeness_of(signal, entry) > rank
    }
  }
}

proof fn round_serves_closest(
  matcher: Matcher,
  name_test: NameTest,
  claimants: [Size],
  before: [Size?],
  heirs: [Size?],
) {
  require every entry in claimants { entry < matcher.known.size }
  require matcher.are_successors(before) and matcher.are_successors(heirs)
  require matcher.is_ready_for(name_test.rank, claimants, before)
  require matcher.only_adds(:in_region(name_test), claimants, before, heirs)
  require matcher.serves_in_order(:in_region(name_test), claimants, before, heirs)
  claim matcher.is_ready_for(max(name_test.rank - 1, 0), claimants, heirs)

  if name_test.rank > 0 {
    prove every entry, was in matcher.known {
      every signal, now in matcher.found {
        if matcher.is_alike(:in_region(name_test), signal, entry) {
          matcher.closeness_of(signal, entry) >= name_test.rank
        } else {
          matcher.closeness_of(signal, entry) != name_test.rank
        }
      }
    } by {
      // This is where the order of the tests has to agree with `closeness`.
      rank_is_closeness(name_test, now.ids, was, now)
    }
  }
}

proof fn shortage_is_real(matcher: Matcher, heirs: [Size?], fates: [Fate]) {
  require matcher.are_settled(heirs, fates)
  require matcher.are_successors(heirs) and matcher.leaves_none_waiting(matcher.entries, heirs)
  claim merges_only_if_short(matcher.leads, matcher.found, fates)

  prove every entry, fate in fates {
    every signal in 0..matcher.found.size {
      if fate is :merged(_) and matcher.succeeds_to(signal, entry) { heirs.has(signal) }
    }
  }
}

proof fn lowest_is_kept(matcher: Matcher, previous: ChannelList, heirs: [Size?], fates: [Fate]) {
  require matcher.is_about(previous) and matcher.are_settled(heirs, fates)
  claim merges_into_lowest(previous, matcher.leads, fates)
}

proof fn editions_stay(
  matcher: Matcher,
  previous: ChannelList,
  verdicts: Verdicts,
  heirs: [Size?],
  fates: [Fate],
) {
  require matcher.is_about(previous) and matcher.are_settled(heirs, fates)
  require matcher.is_given_by(verdicts)
  require matcher.serves_closest(matcher.entries, heirs, floor: 0)
  claim keeps_editions(previous, matcher.known, matcher.found, verdicts, matcher.leads, fates)

  given_agrees(matcher, verdicts)
  prove every entry, was in matcher.known {
    every signal, now in matcher.found {
      matcher.closeness_of(signal, entry)
        == if matcher.leads[entry] == now.ids
            and verdicts.get(entry) is not some(:given(_))
            and not is_given(signal, verdicts) {
              closeness(was, now)
            } else {
              0
            }
    }
  }

  prove every entry, heir in heirs { heir is none or fates[entry].signal() == heir }
}
