// How the rules for numbers follow from giving them to arrivals, and then to spares. None of this
// is built.
part of numbering

spec fn changes_only(signals: [Size], before: [Number?], after: [Number?]) -> Bool {
  after.size == before.size
    and (every signal in signals { signal < before.size and before[signal] is none })
    and every signal, number in after { signals.has(signal) or number == before[signal] }
}

// Any better number for one of these signals was already in use, or went to an earlier one.
spec fn counts_up(
  signals: [Size],
  first: Number,
  previous: ChannelList,
  before: [Number?],
  after: [Number?],
) -> Bool {
  every at, signal in signals {
    every passed: Number {
      if after.get(signal) is some(some(number)) and comes_before(passed, number, first, previous) {
        before.has(passed)
          or any earlier in 0..at { after.get(signals[earlier]) == some(some(passed)) }
      }
    }
  }
}

spec fn is_past_highest(first: Number, previous: ChannelList, numbers: [Number?]) -> Bool {
  is_familiar(max_number, previous)
    or numbers.has(max_number)
    or ((every was in previous.stations { was.number < first })
      and every number in numbers { (number else 0) < first })
}

// These are the signals that take over no number, and the arrivals are in the scan's order.
spec fn are_newcomers(
  arrivals: [Size],
  spares: [Size],
  scan: ChannelList,
  matches: Matching,
) -> Bool {
  (every signal in arrivals { signal < scan.stations.size })
    and (every signal, _ in scan.stations {
      spares.has(signal) == is_newcomer(signal, :spare, matches)
        and arrivals.has(signal) == not (spares.has(signal) or matches.fates.has(:kept(signal)))
    })
    and every later in 0..arrivals.size {
      every earlier in 0..later {
        scan.stations[arrivals[earlier]].number < scan.stations[arrivals[later]].number
      }
    }
}

// Each signal's number before there were any arrivals, after them, and after the spares.
spec data Stages {
  arrivals: List<Size>,
  first_arrival: Number,
  spares: List<Size>,
  first_spare: Number,
  kept: List<Number?>,
  arrived: List<Number?>,
  all: List<Number?>,
}

spec fn Stages.lead_to(
  self,
  numbers: [Number],
  previous: ChannelList,
  scan: ChannelList,
  matches: Matching,
) -> Bool {
  numbers.size == scan.stations.size
    and @all.size == numbers.size
    and (every signal, number in numbers { @all[signal] == number })
    and are_newcomers(@arrivals, @spares, scan, matches)
    and changes_only(@arrivals, @kept, @arrived)
    and changes_only(@spares, @arrived, @all)
    and counts_up(@arrivals, @first_arrival, previous, @kept, @arrived)
    and counts_up(@spares, @first_spare, previous, @arrived, @all)
}

spec fn are_taken_over(kept: [Number?], previous: ChannelList, fates: [Fate]) -> Bool {
  fates.size == previous.stations.size and every signal, number in kept {
    number is none or any entry, was in previous.stations {
      fates[entry] == :kept(signal) and number == was.number
    }
  }
}

proof fn old_numbers_are_avoided(
  numbers: [Number],
  stages: Stages,
  previous: ChannelList,
  scan: ChannelList,
  matches: Matching,
) {
  require stages.lead_to(numbers, previous, scan, matches)
  require are_taken_over(stages.kept, previous, matches.fates)
  claim avoids_old_numbers(numbers, previous, matches.fates)
}

proof fn arrivals_are_placed(
  numbers: [Number],
  stages: Stages,
  previous: ChannelList,
  scan: ChannelList,
  matches: Matching,
) {
  require stages.lead_to(numbers, previous, scan, matches)
  require are_taken_over(stages.kept, previous, matches.fates)
  claim places_arrivals(numbers, stages.first_arrival, previous, scan, matches)
}

proof fn spares_are_last(
  numbers: [Number],
  stages: Stages,
  previous: ChannelList,
  scan: ChannelList,
  matches: Matching,
) {
  require stages.lead_to(numbers, previous, scan, matches)
  require is_past_highest(stages.first_spare, previous, stages.arrived)
  claim puts_spares_last(numbers, previous, matches)
}
