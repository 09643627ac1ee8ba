// How the rules of a matching follow from the way that the signals were shared out. None of this is
// built.
part of matching

// The matcher's entries are the old list's, in channel order.
spec fn Matcher.is_about(self, previous: ChannelList) -> Bool {
  identity.have_ids_and_regions(@known, previous.stations) and every later in 0..@entries.size {
    every earlier in 0..later {
      previous.stations[@entries[earlier]].number < previous.stations[@entries[later]].number
    }
  }
}

proof fn shortage_is_real(matcher: Matcher, heirs: [Size?], fates: [Fate]) {
  require matcher.are_settled(heirs, fates)
  require matcher.are_successors(heirs) and matcher.leaves_none_waiting(matcher.entries, heirs)
  claim merges_only_if_short(matcher.leads, matcher.found, fates)

  prove every entry, fate in fates {
    every signal in 0..matcher.found.size {
      if fate is :merged(_) and matcher.succeeds_to(signal, entry) { heirs.has(signal) }
    }
  }

  prove every entry, heir in heirs {
    if heir is some(signal) {
      any other, lead in matcher.leads {
        fates[other] == :kept(signal) and lead == matcher.leads[entry]
      }
    }
  }
}

proof fn lowest_is_kept(matcher: Matcher, previous: ChannelList, heirs: [Size?], fates: [Fate]) {
  require matcher.is_about(previous) and matcher.are_settled(heirs, fates)
  claim merges_into_lowest(previous, matcher.leads, fates)
}

proof fn editions_stay(
  matcher: Matcher,
  previous: ChannelList,
  verdicts: Verdicts,
  heirs: [Size?],
  fates: [Fate],
) {
  require matcher.is_about(previous) and matcher.are_settled(heirs, fates)
  require matcher.serves_in_order(:whole_name_and_region, matcher.entries, heirs)
  claim keeps_editions(previous, matcher.known, matcher.found, verdicts, matcher.leads, fates)

  prove every entry, was in matcher.known {
    every signal, now in matcher.found {
      matcher.is_alike(:whole_name_and_region, signal, entry)
        == (matcher.leads[entry] == now.ids and are_one_edition(was, now))
    }
  }

  prove every entry, heir in heirs { heir is none or fates[entry].signal() == heir }
}
