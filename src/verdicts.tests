import ./samples { list_of, station }

// One station is on 1, 5 and 801, and the scan has two signals of one station and one of another.
fn verdicts_on(text: Str) -> Verdicts {
  known = [
    station(801, 10, "One"),
    station(5, 10, "One"),
    station(1, 10, "One"),
    station(2, 20, "Two"),
  ]
  found = [station(11, 30, "First"), station(12, 30, "First"), station(13, 40, "Second")]
  resolve(choices.parse(text), list_of(known), list_of(found))
}

test "a number with no choice follows its station's lowest that was given a signal" {
  expect verdicts_on("801 = 13\n5 = 12\n")
    == Map.of_pairs([(0, :given(2)), (1, :given(1)), (2, :follows(1, 2))])
  expect verdicts_on("1 = none\n5 = 13\n")
    == Map.of_pairs([(0, :follows(2, 2)), (1, :given(2)), (2, :gone)])
}

test "nothing follows a number that's gone" {
  expect verdicts_on("1 = none") == Map.of_pairs([(2, :gone)])
}

test "a number that its list doesn't have is refused" {
  expect verdicts_on("1 = 11\n11 = none\n2 = 1") fails Refusal {
    line: 2,
    problem: :no_such_number(11),
  }

  expect verdicts_on("1 = 11\n2 = 1") fails Refusal { line: 2, problem: :no_such_scan_number(1) }
}

test "choices that leave no signal for a lowest number are refused" {
  expect verdicts_on("2 = none\n801 = 13") fails Refusal { line: 2, problem: :no_signal_left(1) }
  expect verdicts_on("801 = 11\n2 = 12") fails Refusal { line: 1, problem: :no_signal_left(1) }
  expect verdicts_on("801 = 11") succeeds
}

test "stations that are joined have one lowest number" {
  expect verdicts_on("1 = none\n801 = 11\n2 = 12") succeeds
}
