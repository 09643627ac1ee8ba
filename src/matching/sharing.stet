// Shares each station's signals among its old numbers. The one that an entry gets is its "heir".
part of matching

// The signal is one of the station that the entry leads to.
spec fn Matcher.succeeds_to(self, signal: Size, entry: Size) -> Bool {
  entry < @known.size and signal < @found.size and @leads[entry] == @found[signal].ids
}

// Neither was chosen, and they have this likeness.
spec fn Matcher.is_alike(self, likeness: Likeness, signal: Size, entry: Size) -> Bool {
  ids = @found.get(signal)?.ids else return false
  @succeeds_to(signal, entry)
    and @given[entry] is none
    and not @given.has(signal)
    and likeness.holds(ids, @known[entry], @found[signal])
}

// Each heir is a signal of its entry's station, and takes over just that entry's number. A chosen
// signal is its entry's heir.
spec fn Matcher.are_successors(self, heirs: [Size?]) -> Bool {
  heirs.size == @known.size and slices.has_no_repeats(heirs) and every entry, heir in heirs {
    (@given[entry] is none or heir == @given[entry])
      and if heir is some(signal) { @succeeds_to(signal, entry) } else { true }
  }
}

// A claimant has an heir, unless its station's signals all went to others.
spec fn Matcher.leaves_none_waiting(self, claimants: [Size], heirs: [Size?]) -> Bool {
  heirs.size == @known.size and every entry in claimants {
    every signal in 0..@found.size {
      if @succeeds_to(signal, entry) and heirs[entry] is none { heirs.has(signal) }
    }
  }
}

// A claimant only goes without if each signal with this likeness was taken `before`, or went to an
// earlier one.
spec fn Matcher.serves_in_order(
  self,
  likeness: Likeness,
  claimants: [Size],
  before: [Size?],
  heirs: [Size?],
) -> Bool {
  heirs.size == @known.size and every place, entry in claimants {
    every signal in 0..@found.size {
      if heirs[entry] is none and @is_alike(likeness, signal, entry) {
        before.has(signal) or any earlier in 0..place { heirs[claimants[earlier]] == signal }
      }
    }
  }
}

// The only change is that claimants with no heir got one with this likeness.
spec fn Matcher.only_adds(
  self,
  likeness: Likeness,
  claimants: [Size],
  before: [Size?],
  heirs: [Size?],
) -> Bool {
  heirs.size == before.size and every entry, heir in before {
    heirs[entry] == heir
      or (heir is none
        and claimants.has(entry)
        and heirs[entry] is some(signal)
        and @is_alike(likeness, signal, entry))
  }
}

// Their closeness, or 0 if the signal is another station's, or either was chosen.
spec fn Matcher.closeness_of(self, signal: Size, entry: Size) -> Int {
  if @is_alike(:anywhere(:any_name), signal, entry) {
    closeness(@known[entry], @found[signal])
  } else {
    0
  }
}

// No claimant settles for less than a signal that's closer than `floor`, unless that went to a
// closer entry, or to an earlier one that's as close.
spec fn Matcher.serves_closest(self, claimants: [Size], heirs: [Size?], floor: Int) -> Bool {
  heirs.size == @known.size and every place, entry in claimants {
    every signal in 0..@found.size {
      wanted = @closeness_of(signal, entry)
      if wanted > floor {
        (heirs[entry] is some(heir) and @closeness_of(heir, entry) >= wanted)
          or (any rival, heir in heirs { heir == signal and @closeness_of(signal, rival) > wanted })
          or any earlier in 0..place {
            heirs[claimants[earlier]] == signal
              and @closeness_of(signal, claimants[earlier]) >= wanted
          }
      }
    }
  }
}

// Shares the unchosen signals among these entries, which choose in this order, and returns each
// entry's heir. All of them try for a close likeness before any settles for less, so that none
// takes the edition that belongs on another number.
fn Matcher.share_out(self, claimants: [Size]) -> List<Size?> {
  proved require every entry in claimants { entry < @known.size }
  claim @are_successors(result) and @leaves_none_waiting(claimants, result)
  claim @serves_closest(claimants, result, floor: 0)
  claim every entry, heir in result { heir == @given[entry] or claimants.has(entry) }

  var heirs = copy @given, taken = Set.of(@given.filter_map(signal => signal))
  for name_test in NameTest.all {
    // Only claimants gain an heir, and the closest signals are given out first.
    invariant every entry, heir in heirs { heir == @given[entry] or claimants.has(entry) }

    spec before = heirs
    @offer(:in_region(name_test), claimants, edit heirs, edit taken)
    proof round_serves_closest(self, name_test, claimants, before, heirs)
  }

  for name_test in NameTest.all {
    @offer(:anywhere(name_test), claimants, edit heirs, edit taken)
  }

  heirs
}

// Gives each claimant that has no heir yet the best free signal with this likeness, if there is
// one.
fn Matcher.offer(
  self,
  likeness: Likeness,
  claimants: [Size],
  edit heirs: List<Size?>,
  edit taken: Set<Size>,
) {
  proved require every entry in claimants { entry < @known.size }
  proved require @are_successors(heirs)
    and every signal: Size { taken.has(signal) == heirs.has(signal) }
  claim @are_successors(heirs) and every signal: Size { taken.has(signal) == heirs.has(signal) }
  claim @only_adds(likeness, claimants, old heirs, heirs)
  claim @serves_in_order(likeness, claimants, old heirs, heirs)
  claim if likeness == :anywhere(:any_name) { @leaves_none_waiting(claimants, heirs) }

  is_needed = claimants.any(entry => heirs[entry] is none and @leads[entry] is not none)
  if not is_needed { return }

  var offers =
    @best_first.reversed().group_by(signal => likeness.traits(@found[signal].ids, @found[signal]))

  for at, entry in claimants {
    invariant @are_successors(heirs)
      and every signal: Size { taken.has(signal) == heirs.has(signal) }
    invariant every each, heir in old heirs {
      heirs[each] == heir
        or (heir is none
          and claimants[..at].has(each)
          and heirs[each] is some(signal)
          and @is_alike(likeness, signal, each))
    }

    invariant every traits, group in offers {
      every signal in group {
        signal < @found.size and likeness.traits(@found[signal].ids, @found[signal]) == traits
      }
    }

    invariant every signal, each in @found {
      taken.has(signal)
        or (offers.get(likeness.traits(each.ids, each)) is some(group) and group.has(signal))
    }

    invariant every signal in taken {
      (old heirs).has(signal) or any earlier in 0..at { heirs[claimants[earlier]] == signal }
    }

    invariant every place in 0..at {
      every signal in 0..@found.size {
        if heirs[claimants[place]] is none and @is_alike(likeness, signal, claimants[place]) {
          (old heirs).has(signal) or any earlier in 0..place { heirs[claimants[earlier]] == signal }
        }
      }
    }

    if heirs[entry] is not none { continue }
    lead = @leads[entry] else continue
    wanted = likeness.traits(lead, @known[entry]) else continue
    edit offered = offers.get(wanted) else continue
    heirs[entry] = take_last_free(edit offered, edit taken)

    // An entry only goes without if every signal that would do was taken before its turn.
    prove every signal in 0..@found.size {
      if heirs[entry] is none and @is_alike(likeness, signal, entry) {
        (old heirs).has(signal) or any earlier in 0..at { heirs[claimants[earlier]] == signal }
      }
    }
  }
}

fn take_last_free(edit offered: List<Size>, edit taken: Set<Size>) -> Size? {
  claim if result is some(signal) { taken.has(signal) and not (old taken).has(signal) }
  claim every signal: Size {
    taken.has(signal) == ((old taken).has(signal) or result == signal)
  }

  claim if result is some(signal) { (old offered).has(signal) } else { offered.is_empty() }
  claim every signal in offered { (old offered).has(signal) }
  claim every signal in old offered { offered.has(signal) or taken.has(signal) }

  while offered.pop() is some(signal) {
    if taken.add(signal) { return signal }
  }

  none
}
