// Gives each signal of the scan its channel number.
part proofs/numbering

import ./channels { ChannelList, Number, max_number }
import ./matching { Fate, Matching, Role }
import ./slices

// An old number leads to the signal that took it over, or to nothing, unless every other number is
// in use.
pub spec fn avoids_old_numbers(numbers: [Number], previous: ChannelList, fates: [Fate]) -> Bool {
  (every number: Number { is_familiar(number, previous) or numbers.has(number) })
    or every signal, number in numbers {
      every entry, was in previous.stations {
        if was.number == number { fates.get(entry) is some(:kept(heir)) and heir == signal }
      }
    }
}

spec fn is_familiar(number: Number, previous: ChannelList) -> Bool {
  any was in previous.stations { was.number == number }
}

// Counting up from `first`, and from 1 after the last number, it takes this many steps to get here.
spec fn steps_to(number: Int, first: Int) -> Int {
  if number >= first { number - first } else { number - first + max_number }
}

// `passed` wasn't in the old list, and would be a better choice than `number`.
spec fn comes_before(passed: Number, number: Number, first: Number, previous: ChannelList) -> Bool {
  not is_familiar(passed, previous)
    and (is_familiar(number, previous) or steps_to(passed, first) < steps_to(number, first))
}

spec fn is_newcomer(signal: Size, role: Role, matches: Matching) -> Bool {
  matches.roles.get(signal) == role and not matches.fates.has(:kept(signal))
}

// Arrivals count up from `first` in the scan's order, and skip only the old list's numbers.
pub spec fn places_arrivals(
  numbers: [Number],
  first: Number,
  previous: ChannelList,
  scan: ChannelList,
  matches: Matching,
) -> Bool {
  numbers.size == scan.stations.size and every signal, now in scan.stations {
    every passed: Number {
      if is_newcomer(signal, :arrival, matches)
          and comes_before(passed, numbers[signal], first, previous) {
        any earlier, other in scan.stations {
          numbers[earlier] == passed
            and other.number < now.number
            and not is_newcomer(earlier, :spare, matches)
        }
      }
    }
  }
}

// A spare is above every old number and every arrival, unless the numbers have reached the last.
pub spec fn puts_spares_last(numbers: [Number], previous: ChannelList, matches: Matching) -> Bool {
  is_familiar(max_number, previous) or numbers.has(max_number) or every spare, number in numbers {
    if is_newcomer(spare, :spare, matches) {
      (every was in previous.stations { was.number < number }) and every signal, other in numbers {
        other < number or is_newcomer(signal, :spare, matches)
      }
    }
  }
}

// Returns a number for each of the scan's stations. Arrivals follow the old list's highest number,
// unless `arrivals_from` says where they start, and spares follow both.
pub fn assign(
  previous: ChannelList,
  scan: ChannelList,
  matches: Matching,
  arrivals_from: Number?,
) -> List<Number> {
  proved require matches.fates.size == previous.stations.size
  proved require matching.has_distinct_heirs(matches.fates)
  claim result.size == scan.stations.size
  claim result.all_distinct(number => number)
  claim every entry, fate in matches.fates {
    if fate is :kept(signal) { result.get(signal) == previous.stations[entry].number }
  }

  claim avoids_old_numbers(result, previous, matches.fates)
  claim if arrivals_from is some(first) { places_arrivals(result, first, previous, scan, matches) }
  claim puts_spares_last(result, previous, matches)

  var numbers = kept_numbers(previous, matches.fates, scan.stations.size)
  newcomers = scan.in_channel_order().filter(signal => numbers[signal] is none)
  arrivals = newcomers.filter(signal => matches.roles[signal] != :spare)
  spares = newcomers.filter(signal => matches.roles[signal] == :spare)

  prove newcomers.all_distinct(signal => signal)
  prove every signal, _ in scan.stations {
    newcomers.has(signal) == not matches.fates.has(:kept(signal))
  }

  prove are_newcomers(arrivals, spares, scan, matches)

  spec kept = numbers
  first_arrival = arrivals_from else past_highest(previous, numbers)
  give_numbers(previous, arrivals, first_arrival, edit numbers)
  spec arrived = numbers
  first_spare = past_highest(previous, numbers)
  give_numbers(previous, spares, first_spare, edit numbers)
  assigned: List<Number> =
    numbers.map(number => number else panic("a scan has no more stations than there are numbers"))
  spec stages = Stages { arrivals, first_arrival, spares, first_spare, kept, arrived, all: numbers }
  proof old_numbers_are_avoided(assigned, stages, previous, scan, matches)
  proof arrivals_are_placed(assigned, stages, previous, scan, matches)
  proof spares_are_last(assigned, stages, previous, scan, matches)
  assigned
}

// Returns the number that follows all of the old list's, and all that have been given so far.
fn past_highest(previous: ChannelList, numbers: [Number?]) -> Number {
  claim is_past_highest(result, previous, numbers)

  in_use = previous.stations.map(station => station.number) + numbers.filter_map(number => number)
  (in_use.max() else 0) % max_number + 1
}

// Gives these signals the free numbers from `first` on, in order.
fn give_numbers(
  previous: ChannelList,
  signals: [Size],
  first: Number,
  edit numbers: List<Number?>,
) {
  proved require slices.has_no_repeats(numbers) and signals.all_distinct(signal => signal)
  proved require every signal in signals { signal < numbers.size and numbers[signal] is none }
  claim slices.has_no_repeats(numbers) and changes_only(signals, old numbers, numbers)
  claim counts_up(signals, first, previous, old numbers, numbers)

  free = free_numbers(previous, numbers, first, signals.size)
  for at, number in free {
    invariant every signal, each in numbers {
      signals[..at].has(signal) or each == (old numbers)[signal]
    }

    invariant every earlier in 0..at { numbers[signals[earlier]] == free[earlier] }

    numbers[signals[at]] = number
  }
}

// Returns the number, if any, that each signal takes over.
fn kept_numbers(previous: ChannelList, fates: [Fate], signal_count: Size) -> List<Number?> {
  proved require fates.size == previous.stations.size and matching.has_distinct_heirs(fates)
  claim result.size == signal_count and slices.has_no_repeats(result)
  claim every entry, fate in fates {
    if fate is :kept(signal) {
      signal < signal_count and result[signal] == previous.stations[entry].number
    }
  }

  claim every signal, number in result {
    number is none or any entry, was in previous.stations {
      fates[entry] == :kept(signal) and number == was.number
    }
  }

  var numbers = List<Number?>()
  numbers.grow_to(signal_count, none)
  for entry, fate in fates {
    if fate is :kept(signal) { numbers[signal] = previous.stations[entry].number }
  }

  numbers
}

// Returns `count` numbers that aren't in use. They count up from `first`, and past the last one
// they start again from 1. The first time around skips every number in the old list, so that a
// familiar number only leads to a strange station if there's no other left.
fn free_numbers(
  previous: ChannelList,
  in_use: [Number?],
  first: Number,
  count: Size,
) -> List<Number> {
  claim result.all_distinct(number => number)
  claim every number in result { not in_use.has(number) }
  claim result.size <= count
  claim every at, number in result {
    every passed: Number {
      if comes_before(passed, number, first, previous) {
        in_use.has(passed) or any earlier in 0..at { result[earlier] == passed }
      }
    }
  }

  familiar = Set.of(previous.stations.map(station => station.number))
  var free = List<Number>(), taken = Set.of(in_use)
  for step in 0..2 * max_number {
    invariant every each in in_use { taken.has(each) }
    invariant every each in free { taken.has(each) and not in_use.has(each) }
    invariant every each in taken {
      in_use.has(each) or (each is some(given) and free.has(given))
    }

    invariant every each: Number {
      steps_to(each, first) >= step or familiar.has(each) or taken.has(each)
    }

    invariant every at, each in free {
      every passed: Number {
        if comes_before(passed, each, first, previous) {
          in_use.has(passed) or any earlier in 0..at { free[earlier] == passed }
        }
      }
    }

    if free.size == count { break }
    number: Number = (first - 1 + step) % max_number + 1
    if step < max_number and familiar.has(number) { continue }
    if taken.add(number) { free.push(number) }
  }

  free
}
