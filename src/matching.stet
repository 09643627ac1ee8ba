// Decides which signal of the scan takes over each channel of the old list. An "entry" is a
// position in the old list's stations, and a "signal" is a position in the scan's. An entry's
// "lead" is the scan's station that it goes to, and entries with one lead count as one station.
part rules/matching, matching/sharing, matching/fates, proofs/matching

import ./channels { ChannelList, Ids }
import ./doubts { Doubt, find_doubts, lists_doubts, may_be }
import ./identity { Identities, Identity }
import ./likeness { Likeness, NameTest, closeness, rank_is_closeness }
import ./verdicts { Verdicts, fit, is_given, is_spoken_for, leads_to }
import ./slices

// What became of an entry.
pub type Fate =
  | kept(signal: Size)  // This signal takes over its number.
  // Its station has fewer signals now, and is on its lowest number as this one.
  | merged(signal: Size)
  | uncertain  // It wasn't recognized, but nor was a signal that has its name.
  | vanished

// What a signal is to the owner.
pub type Role =
  | heir     // It takes over an entry's number.
  | arrival  // It's the strongest signal of a station that wasn't recognized.
  | spare    // It's any other duplicate.

pub data Matching {
  known: List<Identity>,  // For each entry.
  found: List<Identity>,  // For each signal.
  verdicts: Verdicts,
  leads: List<Ids?>,
  fates: List<Fate>,
  roles: List<Role>,
  doubts: List<Doubt>,
}

// Returns the signal that the owner watches in place of the entry.
pub fn Fate.signal(self) -> Size? {
  match self {
    :kept(signal) | :merged(signal) => signal
    :uncertain | :vanished => none
  }
}

// The two lists, and what has been recognized in them.
type Matcher {
  known: List<Identity>,
  found: List<Identity>,
  leads: List<Ids?>,       // For each entry.
  given: List<Size?>,      // The signal that was chosen for each entry.
  entries: List<Size>,     // In channel order.
  best_first: List<Size>,  // The signals by quality, and then in the scan's channel order.
}
  claim slices.is_order_of(@entries, @known.size) and slices.is_order_of(@best_first, @found.size)
  claim @leads.size == @known.size
  claim @given.size == @known.size and slices.has_no_repeats(@given)
  claim every entry, signal in @given {
    if signal is some(at) { at < @found.size and @leads[entry] == @found[at].ids }
  }

pub fn match_lists(
  previous: ChannelList,
  scan: ChannelList,
  verdicts: Verdicts = Map(),
) -> Matching {
  proved require fit(verdicts, previous, scan)
  claim identical(result.verdicts, verdicts) and obeys(verdicts, result.fates)
  claim result.fates.size == previous.stations.size
  claim has_distinct_heirs(result.fates)
  claim identity.are_faithful(result.known, result.found, previous, scan)
  claim identity.are_open(result.known, result.found, verdicts, scan)
  claim are_leads(result, scan)
  claim follows_stations(result.leads, result.found, result.fates)
  claim merges_only_if_short(result.leads, result.found, result.fates)
  claim merges_into_lowest(previous, result.leads, result.fates)
  claim keeps_editions(previous, result.known, result.found, verdicts, result.leads, result.fates)
  claim lists_doubts(result.known, result.found, result.doubts)
  claim tells_doubt_from_loss(result.known, result.found, result.fates)

  Identities { known, found } = identity.identify(previous, scan, verdicts)
  successor_of = identity.successors(known, found)
  leads: List<Ids?> = List.filled_by(known.size, entry => match verdicts.get(entry) {
    some(verdict) => verdict.lead(scan)
    none => successor_of.get(known[entry].ids)
  })

  given: List<Size?> = List.filled_by(known.size, entry => {
    if verdicts.get(entry) is some(:given(signal)) { signal } else { none }
  })

  signals = scan.in_channel_order()
  matcher = Matcher {
    known,
    found,
    leads,
    given,
    entries: previous.in_channel_order(),
    best_first: signals.sorted_by(signal => -scan.frequency_of(scan.stations[signal]).quality),
  }

  heirs = matcher.share_out(matcher.entries)
  doubts = find_doubts(matcher.known, matcher.found, successor_of, matcher.entries, signals)
  proof lowest_has_signal(matcher, previous, scan, verdicts)
  fates = matcher.fates(heirs, doubts)
  proof shortage_is_real(matcher, heirs, fates)
  proof lowest_is_kept(matcher, previous, heirs, fates)
  proof editions_stay(matcher, previous, verdicts, heirs, fates)

  roles = matcher.roles(heirs)
  Matching { known: matcher.known, found: matcher.found, verdicts, leads, fates, roles, doubts }
}
