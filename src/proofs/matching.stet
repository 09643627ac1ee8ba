// The counting argument by which each claimant gets a signal. None of this is built.
part of matching

spec fn signal_count(found: [Identity], ids: Ids) -> Int {
  range_list(0, found.size).count(signal => found[signal].ids == ids)
}

spec fn claimant_count(claimants: [Claimant], ids: Ids) -> Int {
  claimants.count(claimant => claimant.1 == ids)
}

spec fn free_count(found: [Identity], taken: Set<Size>, ids: Ids) -> Int {
  range_list(0, found.size).count(signal => found[signal].ids == ids and not taken.has(signal))
}

spec fn is_waiting(claimant: Claimant, heirs: [Size?], ids: Ids) -> Bool {
  claimant.1 == ids and claimant.0 < heirs.size and heirs[claimant.0] is none
}

// Each heir is a signal of its claimant's station, and those are all the signals that are taken. So
// a station has as many more free signals than waiting claimants as it had at the start.
spec fn is_shared_out(
  found: [Identity],
  claimants: [Claimant],
  heirs: [Size?],
  taken: Set<Size>,
) -> Bool {
  (every entry, heir in heirs {
    if heir is some(signal) {
      signal < found.size and claimants.has((entry, found[signal].ids))
    }
  })
    and (every signal in taken { heirs.has(signal) })
    and every ids: Ids {
      free_count(found, taken, ids) - claimants.count(each => is_waiting(each, heirs, ids))
        == signal_count(found, ids) - claimant_count(claimants, ids)
    }
}

// Giving a waiting claimant a free signal of its station, or nothing, keeps the count.
proof fn share_one(
  found: [Identity],
  claimants: [Claimant],
  at: Int,
  heirs: [Size?],
  taken: Set<Size>,
  heir: Size?,
  now_taken: Set<Size>,
) {
  require is_shared_out(found, claimants, heirs, taken) and claimants.all_distinct(each => each.0)
  require 0 <= at < claimants.size and is_waiting(claimants[at], heirs, claimants[at].1)
  require if heir is some(signal) {
    signal < found.size and found[signal].ids == claimants[at].1 and not taken.has(signal)
  }

  require every signal: Size {
    now_taken.has(signal) == (taken.has(signal) or heir == signal)
  }

  claim is_shared_out(found, claimants, heirs.with_item_at(claimants[at].0, heir), now_taken)

  now = heirs.with_item_at(claimants[at].0, heir)
  if heir is some(signal) {
    prove every ids: Ids {
      free_count(found, now_taken, ids)
        == free_count(found, taken, ids) - Int(ids == claimants[at].1)
    } by {
      count_differs_at(
        range_list(0, found.size),
        signal,
        each => found[each].ids == ids and not taken.has(each),
        each => found[each].ids == ids and not now_taken.has(each),
      )
    }

    prove every ids: Ids {
      claimants.count(each => is_waiting(each, now, ids))
        == claimants.count(each => is_waiting(each, heirs, ids)) - Int(ids == claimants[at].1)
    } by {
      count_differs_at(
        claimants,
        at,
        each => is_waiting(each, heirs, ids),
        each => is_waiting(each, now, ids),
      )
    }
  } else {
    prove now == heirs
    prove every ids: Ids {
      free_count(found, now_taken, ids) == free_count(found, taken, ids)
    }
  }
}
