// Gives each signal of the scan its channel number.
import ./channels { ChannelList, Number, max_number }
import ./matching { Fate, Matching }

// An old number leads to the signal that took it over, or to nothing, unless every other number is
// in use.
pub spec fn avoids_old_numbers(numbers: [Number], previous: ChannelList, fates: [Fate]) -> Bool {
  (every number: Number { is_familiar(number, previous) or numbers.has(number) })
    or every signal, number in numbers {
      every entry, was in previous.stations {
        if was.number == number { fates.get(entry) is some(:kept(heir)) and heir == signal }
      }
    }
}

spec fn is_familiar(number: Number, previous: ChannelList) -> Bool {
  any was in previous.stations { was.number == number }
}

// Returns a number for each of the scan's stations. Arrivals follow the old list's highest number,
// unless `arrivals_from` says where they start, and spares follow both.
pub fn assign(
  previous: ChannelList,
  scan: ChannelList,
  matches: Matching,
  arrivals_from: Number?,
) -> List<Number> {
  proved require matches.fates.size == previous.stations.size
  proved require matching.has_distinct_heirs(matches.fates)
  claim result.size == scan.stations.size
  claim result.all_distinct(number => number)
  claim every entry, fate in matches.fates {
    if fate is :kept(signal) { result.get(signal) == previous.stations[entry].number }
  }

  claim avoids_old_numbers(result, previous, matches.fates)

  var numbers = kept_numbers(previous, matches.fates, scan.stations.size)
  newcomers = scan.in_channel_order().filter(signal => numbers[signal] is none)
  arrivals = newcomers.filter(signal => matches.roles[signal] != :spare)
  spares = newcomers.filter(signal => matches.roles[signal] == :spare)

  give_numbers(previous, arrivals, arrivals_from else past_highest(previous, numbers), edit numbers)
  give_numbers(previous, spares, past_highest(previous, numbers), edit numbers)
  numbers.map(number => number else panic("a scan has no more stations than there are numbers"))
}

// Returns the number that follows all of the old list's, and all that have been given so far.
fn past_highest(previous: ChannelList, numbers: [Number?]) -> Number {
  in_use = previous.stations.map(station => station.number) + numbers.filter_map(number => number)
  (in_use.max() else 0) % max_number + 1
}

// Gives these signals the free numbers from `first` on, in order.
fn give_numbers(
  previous: ChannelList,
  signals: [Size],
  first: Number,
  edit numbers: List<Number?>,
) {
  free = free_numbers(previous, numbers, first, signals.size)
  for at, number in free { numbers[signals[at]] = number }
}

// Returns the number, if any, that each signal takes over.
fn kept_numbers(previous: ChannelList, fates: [Fate], signal_count: Size) -> List<Number?> {
  proved require fates.size == previous.stations.size and matching.has_distinct_heirs(fates)
  claim result.size == signal_count and matching.has_no_repeats(result)
  claim every entry, fate in fates {
    if fate is :kept(signal) {
      signal < signal_count and result[signal] == previous.stations[entry].number
    }
  }

  claim every signal, number in result {
    number is none or any entry, was in previous.stations {
      fates[entry] == :kept(signal) and number == was.number
    }
  }

  var numbers = List<Number?>()
  numbers.grow_to(signal_count, none)
  for entry, fate in fates {
    if fate is :kept(signal) { numbers[signal] = previous.stations[entry].number }
  }

  numbers
}

// Returns `count` numbers that aren't in use. They count up from `first`, and past the last one
// they start again from 1. The first time around skips every number in the old list, so that a
// familiar number only leads to a strange station if there's no other left.
fn free_numbers(
  previous: ChannelList,
  in_use: [Number?],
  first: Number,
  count: Size,
) -> List<Number> {
  claim result.all_distinct(number => number)
  claim every number in result { not in_use.has(number) }
  claim if any number in result { is_familiar(number, previous) } {
    every number: Number {
      is_familiar(number, previous) or in_use.has(number) or result.has(number)
    }
  }

  familiar = Set.of(previous.stations.map(station => station.number))
  var free = List<Number>(), taken = Set.of(in_use)
  for step in 0..2 * max_number {
    invariant every each in in_use { taken.has(each) }
    invariant every each in free { taken.has(each) and not in_use.has(each) }
    invariant every each in taken {
      in_use.has(each) or (each is some(given) and free.has(given))
    }

    invariant step > max_number or every each in free { not familiar.has(each) }
    invariant every each: Number {
      steps_to_reach = if each >= first { each - first } else { each - first + max_number }
      steps_to_reach >= step or familiar.has(each) or taken.has(each)
    }

    if free.size == count { break }
    number: Number = (first - 1 + step) % max_number + 1
    if step < max_number and familiar.has(number) { continue }
    if taken.add(number) { free.push(number) }
  }

  free
}
