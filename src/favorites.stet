// Carries one list of favorites over to the scan's signals.
import ./matching { Fate }

// `carried` has each member's signal once and nothing else, in the order of their places.
pub spec fn is_carried(carried: [Size], members: [Size], fates: [Fate]) -> Bool {
  carried.all_distinct(signal => signal)
    and (every signal: Size {
      carried.has(signal) == (place(signal, members, fates) < members.size)
    })
    and every later in 0..carried.size {
      every earlier in 0..later {
        place(carried[earlier], members, fates) < place(carried[later], members, fates)
      }
    }
}

// A signal has the place of the member whose number it took over, or else of the first that moved
// to it. If there's neither, this is past the end.
spec fn place(signal: Size, members: [Size], fates: [Fate]) -> Int {
  first_with(:kept(signal), members, fates)
    else first_with(:merged(signal), members, fates)
    else members.size
}

// Two favorites that both keep their numbers don't change places.
pub spec fn keeps_order(carried: [Size], members: [Size], fates: [Fate]) -> Bool {
  every later in 0..carried.size {
    every earlier in 0..later {
      if first_with(:kept(carried[earlier]), members, fates) is some(first)
          and first_with(:kept(carried[later]), members, fates) is some(second) {
        first < second
      }
    }
  }
}

// Returns the place in the list of the first member that has this fate.
spec fn first_with(fate: Fate, members: [Size], fates: [Fate]) -> Int? {
  members.find_where(member => fates.get(member) == fate)
}

pub fn carry(members: [Size], fates: [Fate]) -> List<Size> {
  require members.all(member => member < fates.size)
  claim is_carried(result, members, fates)
  claim keeps_order(result, members, fates)

  listed = Set.of(members.map(member => fates[member]))
  var carried = List<Size>(), seen = Set<Size>()
  for at, member in members {
    invariant every each: Size { seen.has(each) == carried.has(each) }
    invariant every each: Size { carried.has(each) == (place(each, members, fates) < at) }
    invariant every later in 0..carried.size {
      every earlier in 0..later {
        place(carried[earlier], members, fates) < place(carried[later], members, fates)
      }
    }

    signal = fates[member].signal() else continue
    if fates[member] is :merged(_) and listed.has(:kept(signal)) { continue }
    if seen.add(signal) { carried.push(signal) }
  }

  carried
}

// Only one list has the members' signals in the order of their places.
pub proof fn has_one_order(a: [Size], b: [Size], members: [Size], fates: [Fate]) {
  require is_carried(a, members, fates) and is_carried(b, members, fates)
  claim a == b
}
