// The matches that the owner has settled, in a file with lines such as "7 = 8" and "5 = none".
import ./channels { Number }

// The old list's `number` is the scan's `scan_number`, or is gone if that's none.
pub data Choice { line: Int, number: Number, scan_number: Number? }

pub type Choices { pub readonly all: List<Choice> }
  claim uses_no_number_twice(@all)

spec fn uses_no_number_twice(all: [Choice]) -> Bool {
  every later, choice in all {
    every earlier in 0..later {
      all[earlier].number != choice.number
        and (choice.scan_number is none or all[earlier].scan_number != choice.scan_number)
    }
  }
}

pub fn Choices.new() -> Choices { Choices { all: [] } }

pub type Problem =
  | not_utf8
  | malformed
  | repeated_number(Number)
  | repeated_scan_number(Number)
  | no_such_number(Number)
  | no_such_scan_number(Number)
  | no_signal_left(lowest: Number)

pub data Refusal { line: Int, problem: Problem }

pub fn explain(refusal: Refusal) -> Text {
  reason: Text = match refusal.problem {
    :not_utf8 => "it isn't UTF-8 text"
    :malformed => "expected a choice such as 7 = 8 or 5 = none, with numbers from 1 to 65535"
    :repeated_number(number) => "old channel {number} already has a choice"
    :repeated_scan_number(number) => "the scan's channel {number} is already chosen"
    :no_such_number(number) => "the old list has no channel {number}"
    :no_such_scan_number(number) => "the scan has no channel {number}"
    :no_signal_left(lowest) =>
      "no signal is left for {lowest}, the station's lowest number, so choose one for it, or none"
  }

  "line {refusal.line}: {reason}"
}

const padding = ascii_set(" \t")

pub fn parse(file: [u8]) -> Choices {
  var all = List<Choice>(), numbers = Set<Number>(), scan_numbers = Set<Number>()
  for at, bytes in (file.strip_prefix("\u{feff}") else file).split('\n').list() {
    invariant every each in all { numbers.has(each.number) }
    invariant every each in all {
      if each.scan_number is some(number) { scan_numbers.has(number) }
    }

    line = at + 1
    text = bytes.utf8() else fail Refusal { line, problem: :not_utf8 }

    // A carriage return looks like the end of a line, so a comment mustn't run on past one.
    content = text.trim_suffix("\r")
    if content.has('\r') { fail Refusal { line, problem: :malformed } }

    words = content.cut('#').0.trim_chars(padding)
    if words.is_empty() { continue }

    choice = parse_choice(words, line) else fail Refusal { line, problem: :malformed }
    if not numbers.add(choice.number) {
      fail Refusal { line, problem: :repeated_number(choice.number) }
    }

    if choice.scan_number is some(number) and not scan_numbers.add(number) {
      fail Refusal { line, problem: :repeated_scan_number(number) }
    }

    all.push(choice)
  }

  Choices { all }
}

fn parse_choice(words: Str, line: Int) -> Choice? {
  (left, some(right)) = words.cut('=') else return none
  is_gone = right.trim_chars(padding) == "none"
  scan_number = if is_gone { none } else { some(try parse_number(right)) }
  Choice { line, number: try parse_number(left), scan_number }
}

fn parse_number(text: Str) -> Number? { channels.parse_number(text.trim_chars(padding)) }
