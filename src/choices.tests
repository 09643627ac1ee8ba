test "comments, blank lines, padding and a byte order mark are ignored" {
  file = "\u{feff}# my choices\r\n\r\n7=8\r\n\t5 = none  # closed = 3\r\n \t\n6\t=none#é\n8 = 007\n65535 = 65535\r"
  expect parse(file).all == [
    Choice { line: 3, number: 7, scan_number: 8 },
    Choice { line: 4, number: 5, scan_number: none },
    Choice { line: 6, number: 6, scan_number: none },
    Choice { line: 7, number: 8, scan_number: 7 },
    Choice { line: 8, number: 65_535, scan_number: 65_535 },
  ]
}

test "a file may have no choices" {
  expect parse(each("", "\u{feff}", "\n", "# 7 = 8")).all == []
}

test "a number is decimal, and from 1 to 65535" {
  number =
    each("", "0", "65536", "99999999999999999999", "+7", "-7", "7.0", "1,000", "0x7", "7 7", "７")
  line: Text = each("{number} = 8", "7 = {number}", "{number} = none")
  expect parse("1 = 1\n{line}") fails Refusal { line: 2, problem: :malformed }
}

test "anything else on a line is refused" {
  line = each(
    "7 is 8",
    "7",
    "=",
    "7 == 8",
    "7 = 8 = 9",
    "7 = # 8",
    "none = 8",
    "7 = None",
    "7 = none 8",
    "7 = 8\r9 = 10",
    "7 =\u{a0}8",
    "\u{feff}7 = 8",
  )

  expect parse("# my choices\n\n{line}\n") fails Refusal { line: 3, problem: :malformed }
}

test "a file that isn't UTF-8 is refused" {
  start = each("", "7 = 8 # caf")
  expect parse(concat(["1 = 1\n", start, [0xe9]])) fails Refusal { line: 2, problem: :not_utf8 }
}

test "a number that's used twice is refused at the later line" {
  again = each("7 = none", "7 = 8", "07 = 9")
  expect parse("7 = 8\n5 = none\n{again}\n") fails Refusal { line: 3, problem: :repeated_number(7) }
  expect parse("7 = 8\n9 = 8\n") fails Refusal { line: 2, problem: :repeated_scan_number(8) }
}

test "whatever a file holds, it's read or one of its lines is refused" (file: List<u8>) {
  _ = parse(file) catch refusal {
    expect 1 <= refusal.line <= file.count(byte => byte == '\n') + 1
  }
}

test "a bare carriage return makes its line malformed, even in a comment" {
  line = each("# one more\r1 = 1\r", "1 = 1 # one\r2 = 2", "#\r\r\n", "#\r ", "\r#", "1 = 1\r\r")
  expect parse("7 = 8\r\n{line}") fails Refusal { line: 2, problem: :malformed }
}

table LineEnd | text: Str {
  feed        | "\n"
  both        | "\r\n"
  bare        | "\r"
}

// A line as its writer sees it.
data Line { has_choice: Bool, has_comment: Bool, end: LineEnd }

type Lines = List<Line> where it.size <= 12

test "however lines end, every choice is read, or the file is refused" (lines: Lines) {
  var file = "", written = List<Int>()
  for at, line in lines {
    if line.has_choice {
      file.add("{at + 1} = none")
      written.push(at + 1)
    }

    if line.has_comment { file.add(" # mine") }
    file.add(line.end.text)
  }

  if file.trim_suffix("\r").replace("\r\n", "\n").cut('\r') is (before, some(_)) {
    feeds = before.count("\n")
    expect parse(file) fails Refusal { line, problem: :malformed } and line == feeds + 1
  } else {
    expect parse(file).all.map(choice => Int(choice.number)) == written
  }
}
