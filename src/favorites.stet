// Carries one list of favorites over to the scan's signals.
import ./matching { Fate }

// `carried` has each member's signal once and nothing else, in the order of the members. A signal
// that two members have become takes the place of the first.
pub spec fn is_carried(carried: [Size], members: [Size], fates: [Fate]) -> Bool {
  are_first_of_each(carried, members.filter_map(member => signal_of(member, fates)))
}

spec fn signal_of(member: Int, fates: [Fate]) -> Size? {
  match try fates.get(member) {
    :kept(signal) | :merged(signal) => signal
    :uncertain | :vanished => none
  }
}

spec fn are_first_of_each(carried: [Size], signals: [Size]) -> Bool {
  carried.all_distinct(signal => signal)
    and (every signal in signals { carried.has(signal) })
    and (every signal in carried { signals.has(signal) })
    and every later in 0..carried.size {
      every earlier in 0..later {
        place(carried[earlier], signals) < place(carried[later], signals)
      }
    }
}

spec fn place(signal: Size, signals: [Size]) -> Int { signals.find(signal) else signals.size }

// Two favorites that both keep their numbers don't change places.
pub spec fn keeps_order(carried: [Size], members: [Size], fates: [Fate]) -> Bool {
  every later in 0..carried.size {
    every earlier in 0..later {
      if first_with(:kept(carried[earlier]), members, fates) is some(first)
          and first_with(:kept(carried[later]), members, fates) is some(second) {
        first < second
      }
    }
  }
}

// Returns the place in the list of the first member that has this fate.
spec fn first_with(fate: Fate, members: [Size], fates: [Fate]) -> Int? {
  members.find_where(member => fates.get(member) == fate)
}

pub fn carry(members: [Size], fates: [Fate]) -> List<Size> {
  require members.all(member => member < fates.size)
  claim is_carried(result, members, fates)
  claim keeps_order(result, members, fates)

  signals = members.filter_map(member => fates[member].signal())
  var carried = List<Size>(), seen = Set<Size>()
  for at, signal in signals {
    invariant every each in carried { place(each, signals) < at }
    invariant every each: Size { seen.has(each) == carried.has(each) }
    invariant every each in signals[..at] { carried.has(each) }
    invariant every later in 0..carried.size {
      every earlier in 0..later {
        place(carried[earlier], signals) < place(carried[later], signals)
      }
    }

    if seen.add(signal) { carried.push(signal) }
  }

  carried
}
