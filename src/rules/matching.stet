// The rules that a matching has to meet, in the words that claims use. None of this is built.
part of matching

// No signal takes over two numbers.
pub spec fn has_distinct_heirs(fates: [Fate]) -> Bool {
  every later in 0..fates.size {
    every earlier in 0..later {
      fates[later] is not :kept(_) or fates[later] != fates[earlier]
    }
  }
}

// An entry leads where its verdict says. An open one leads to the station that its own has become,
// if there is one.
pub spec fn are_leads(matches: Matching, scan: ChannelList) -> Bool {
  Matching { known, found, verdicts, leads, .. } = matches
  leads.size == known.size and every entry, lead in leads {
    every now: Ids {
      (lead == now) == match verdicts.get(entry) {
        some(verdict) => leads_to(verdict, now, scan)
        none => identity.has_become(known, known[entry].ids, found, now)
      }
    }
  }
}

// A signal that was chosen for a number takes it over, and a number that's gone has vanished.
pub spec fn obeys(verdicts: Verdicts, fates: [Fate]) -> Bool {
  every entry, verdict in verdicts {
    entry < fates.size and match verdict {
      :given(signal) => fates[entry] == :kept(signal)
      :follows(_, _) => fates[entry].signal() is not none
      :gone => fates[entry] == :vanished
    }
  }
}

// An entry has a signal just if it leads to a station, and that's one of the station's signals.
pub spec fn follows_stations(leads: [Ids?], found: [Identity], fates: [Fate]) -> Bool {
  fates.size == leads.size and every entry, fate in fates {
    match fate {
      :kept(signal) | :merged(signal) => signal < found.size and leads[entry] == found[signal].ids
      :uncertain | :vanished => leads[entry] is none
    }
  }
}

// A recognized station only gives up a number if each of its signals is on another one of its own.
pub spec fn merges_only_if_short(leads: [Ids?], found: [Identity], fates: [Fate]) -> Bool {
  fates.size == leads.size and every entry, fate in fates {
    every signal, each in found {
      if fate is :merged(_) and leads[entry] == each.ids {
        any other, lead in leads { fates[other] == :kept(signal) and lead == leads[entry] }
      }
    }
  }
}

// A recognized station keeps its lowest number, and that's where each number that's gone leads.
pub spec fn merges_into_lowest(previous: ChannelList, leads: [Ids?], fates: [Fate]) -> Bool {
  leads.size == previous.stations.size and fates.size == leads.size and every entry, fate in fates {
    if fate is :merged(signal) {
      any lowest, station in previous.stations {
        fates[lowest] == :kept(signal)
          and leads[lowest] == leads[entry]
          and every other, lead in leads {
            lead != leads[entry] or station.number <= previous.stations[other].number
          }
      }
    }
  }
}

// If an entry's edition is still on the air, the entry leads to it, on its own number or its
// station's lowest. The exception is when each of its signals went to a number that's more surely
// that edition, or to a lower one that's as sure. This leaves out the numbers and signals that were
// chosen.
pub spec fn keeps_editions(
  previous: ChannelList,
  known: [Identity],
  found: [Identity],
  verdicts: Verdicts,
  leads: [Ids?],
  fates: [Fate],
) -> Bool {
  known.size == previous.stations.size
    and leads.size == known.size
    and fates.size == known.size
    and every entry, was in known {
      every signal, now in found {
        if leads[entry] == now.ids
            and closeness(was, now) > 0
            and verdicts.get(entry) is not some(:given(_))
            and not is_given(signal, verdicts) {
          (fates[entry].signal() is some(heir)
              and heir < found.size
              and closeness(was, found[heir]) >= closeness(was, now))
            or any rival, other in known {
              fates[rival].signal() == signal
                and leads[rival] == leads[entry]
                and (closeness(other, now) > closeness(was, now)
                  or (closeness(other, now) == closeness(was, now)
                    and previous.stations[rival].number < previous.stations[entry].number))
            }
        }
      }
    }
}

// An entry is uncertain just if there's a signal that it may be.
pub spec fn tells_doubt_from_loss(known: [Identity], found: [Identity], fates: [Fate]) -> Bool {
  fates.size == known.size and every entry, was in known {
    (fates[entry] == :uncertain) == any now in found { may_be(known, was, found, now) }
  }
}
