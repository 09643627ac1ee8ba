// Finds the stations that weren't recognized, but that share a name with one in the other list. An
// "entry" is a position in the old list's stations, and a "signal" is a position in the scan's.
import ./channels { Ids }
import ./identity { Identity }
import ./slices { is_order_of }

// A name that unrecognized entries and unrecognized signals share. Both are in channel order.
pub data Doubt { entries: List<Size>, signals: List<Size> }

// The two stations are open and share a name, and neither was recognized.
pub spec fn may_be(known: [Identity], was: Identity, found: [Identity], now: Identity) -> Bool {
  was.open_name is not none
    and was.open_name == now.open_name
    and (every other: Ids { not identity.has_become(known, was.ids, found, other) })
    and (every other: Ids { not identity.has_become(known, other, found, now.ids) })
}

// The doubts pair each entry with just the signals that it may be.
pub spec fn lists_doubts(known: [Identity], found: [Identity], doubts: [Doubt]) -> Bool {
  (every doubt in doubts { is_real(doubt, known, found) }) and every entry, was in known {
    every signal, now in found {
      if may_be(known, was, found, now) {
        any doubt in doubts { doubt.entries.has(entry) and doubt.signals.has(signal) }
      }
    }
  }
}

spec fn is_real(doubt: Doubt, known: [Identity], found: [Identity]) -> Bool {
  doubt.signals.size > 0 and every entry in doubt.entries {
    every signal in doubt.signals {
      entry < known.size
        and signal < found.size
        and may_be(known, known[entry], found, found[signal])
    }
  }
}

// `entries` and `signals` are each list's positions, in channel order.
pub fn find_doubts(
  known: [Identity],
  found: [Identity],
  successor_of: Map<Ids, Ids>,
  entries: [Size],
  signals: [Size],
) -> List<Doubt> {
  proved require is_order_of(entries, known.size) and is_order_of(signals, found.size)
  proved require every was, now in successor_of { identity.has_become(known, was, found, now) }
  proved require every was in known {
    every now in found {
      if identity.has_become(known, was.ids, found, now.ids) {
        successor_of.get(was.ids) == now.ids
      }
    }
  }

  claim lists_doubts(known, found, result)

  recognized = Set.of(successor_of.values())
  missing = entries.filter(entry => not successor_of.has(known[entry].ids))
  unfamiliar = signals.filter(signal => not recognized.has(found[signal].ids))
  signals_named = unfamiliar.group_by(signal => found[signal].open_name)

  entries_named = missing.group_by(entry => known[entry].open_name)
  prove every entry, was in known { missing.has(entry) == not successor_of.has(was.ids) }
  prove every signal, now in found { unfamiliar.has(signal) == not recognized.has(now.ids) }
  prove every was in known {
    successor_of.has(was.ids)
      == any other: Ids { identity.has_become(known, was.ids, found, other) }
  }

  prove every now in found {
    recognized.has(now.ids) == any other: Ids { identity.has_become(known, other, found, now.ids) }
  }

  prove every entry, was in known {
    every signal, now in found {
      may_be(known, was, found, now)
        == (was.open_name is not none
          and was.open_name == now.open_name
          and missing.has(entry)
          and unfamiliar.has(signal))
    }
  }

  prove every name, group in entries_named {
    every entry in group {
      missing.has(entry) and entry < known.size and known[entry].open_name == name
    }
  }

  prove every name, group in signals_named {
    every signal in group {
      unfamiliar.has(signal) and signal < found.size and found[signal].open_name == name
    }
  }

  prove every entry in missing {
    entries_named.get(known[entry].open_name) is some(group) and group.has(entry)
  }

  prove every signal in unfamiliar {
    signals_named.get(found[signal].open_name) is some(group) and group.has(signal)
  }

  var doubts = List<Doubt>()
  for name, named in entries_named {
    invariant every doubt in doubts { is_real(doubt, known, found) }
    invariant every entry, was in known {
      every signal, now in found {
        if may_be(known, was, found, now) and not _rest.has(was.open_name) {
          any doubt in doubts { doubt.entries.has(entry) and doubt.signals.has(signal) }
        }
      }
    }

    if name is none { continue }
    doubts.push(Doubt { entries: named, signals: signals_named.get(name) else continue })
  }

  doubts
}
