// These tests run the real main on a simulated machine.
import server/scenarios {
  CommandResult, check_all_or_nothing, check_concurrent, read_file_bytes, run_command,
  start_command, write_file,
}
import ./samples { list_of, station, strong, weak }

fn old_list() -> ChannelList {
  stations = [
    station(1, 10, "One", region: 3, on: strong),
    station(2, 20, "Kids"),
    station(9, 30, "Late", on: weak, is_locked: true),
  ]

  list_of(stations, [[9, 1], [], [2]], :one)
}

fn fresh_scan() -> ChannelList {
  list_of([station(1, 40, "New"), station(2, 30, "Late"), station(3, 10, "One", region: 3)])
}

const move_command: Str = "move --old old --scan scan --out new"

// Runs a test's commands on a machine that has an old list and a scan.
fn with_tool(scene: fn()) {
  scenarios.run(main, autostart: false, files: [("notes", "not a list")], () => {
    write_file("old", list_file.encode(old_list()))
    write_file("scan", list_file.encode(fresh_scan()))
    scene()
  })
}

test "show prints the channels in order, and the favorites" with scenarios {
  expected = """
    Revision 1: 3 channels on 3 frequencies

    No.  Name  Region  Ids   Signal
      1  One   3       7:10  618.000 MHz, 90%
      2  Kids  0       7:20  522.000 MHz, 60%
      9  Late  0       7:30  474.000 MHz, 30%  locked

    Favorites A: 9, 1
    Favorites C: 2

    """

  with_tool(() => {
    expect run_command("show old") == CommandResult { stdout: expected }
  })
}

test "a broadcast name can't control the terminal" with scenarios {
  with_tool(() => {
    write_file("odd", list_file.encode(list_of([station(1, 1, "A\u{1b}[2J\nB")])))
    expect run_command("show odd").stdout.contains("A\u{fffd}[2J\u{fffd}B")
  })
}

test "emphasis marks aren't shown, but are saved" with scenarios {
  marked = list_of([station(1, 1, "\u{86}After\u{87} Dark"), station(2, 2, "\u{86}\u{87}")])
  with_tool(() => {
    write_file("marked", list_file.encode(marked))
    expect run_command("show marked").stdout.ends_with("""
        1  After Dark  0       7:1  522.000 MHz, 60%
        2  (no name)   0       7:2  522.000 MHz, 60%

      """)

    expect run_command("move --old marked --scan marked --out new").exit_code == 0
    expect read_file_bytes("new") == list_file.encode(marked)
  })
}

test "a file that's missing or isn't a list is reported" with scenarios {
  with_tool(() => {
    expect run_command("show notes")
      == CommandResult { exit_code: 1, stderr: "chanmove: \"notes\": it isn't a channel list\n" }
    expect run_command("show x")
      == CommandResult { exit_code: 2, stderr: "chanmove: \"x\": no such file or folder\n" }
    expect run_command("show").exit_code == 2
    expect run_command("--help").stdout.contains("usage")
  })
}

test "a list of a later revision is refused" with scenarios {
  with_tool(() => {
    write_file("future", "CHAN\u{3} from a newer set\n")
    expect run_command("show future") == CommandResult {
      exit_code: 1,
      stderr: "chanmove: \"future\": it has revision 3, and only 1 and 2 are known\n",
    }
  })
}

test "an old list with broken favorites is refused before the scan is read" with scenarios {
  // Its one station comes after itself in every list of favorites.
  header = "CHAN\u{1}\u{1}" + "\0".repeat(9)
  frequency = "\u{10};\u{7}\0P\u{1}\0"
  news = "\u{7}\0\u{1}\0\0\0\u{5}\0\0News" + "\0".repeat(20)
  with_tool(() => {
    write_file("old", "{header}{frequency}{news}i\u{3}")
    expect run_command("move --old old --scan notes --out new") == CommandResult {
      exit_code: 1,
      stderr: "chanmove: \"old\": the links of favorites A are broken\n",
    }
  })
}

test "a move without a scan is a wrong command line" with scenarios {
  with_tool(() => {
    refused = run_command("move --old notes --out new")
    expect refused.exit_code == 2 and refused.stdout == "" and refused.stderr.contains("--scan")
  })
}

test "a reader that goes away ends the tool with 141" with scenarios {
  with_tool(() => {
    process = start_command("show old")
    process.close_output()
    expect process.wait_for_exit(1m) == 141
  })
}

test "move writes the new list in the scan's revision, and reports" with scenarios {
  printed = """
    Kept 2 of 3 channels on the same number.

    Vanished:
      2  Kids  region 0  was a favorite

    Arrived:
      10  New  region 0  scan 1

    """

  stations = [
    station(10, 40, "New"),
    station(9, 30, "Late", is_locked: true),
    station(1, 10, "One", region: 3),
  ]

  with_tool(() => {
    expect run_command(move_command) == CommandResult { stdout: printed }
    expect read_file_bytes("new") == list_file.encode(list_of(stations, [[9, 1]], :two))
  })
}

test "neither input is ever overwritten" with scenarios {
  input = each("old", "scan")
  with_tool(() => {
    expect run_command("move --old old --scan scan --out ./{input}")
      == CommandResult { exit_code: 2, stderr: "chanmove: --out would overwrite \"{input}\"\n" }
    expect read_file_bytes("old") == list_file.encode(old_list())
    expect read_file_bytes("scan") == list_file.encode(fresh_scan())
  })
}

fn given_twice(option: Str) -> CommandResult {
  CommandResult { exit_code: 2, stderr: "chanmove: {option} was given twice (see --help)\n" }
}

test "a second --old doesn't let --out overwrite the first" with scenarios {
  with_tool(() => {
    expect run_command("move --old notes --old old --scan scan --out notes") == given_twice("--old")
    expect read_file_bytes("notes") == copy "not a list".bytes
  })
}

// None of these files is there, so an attempt to read one would give another message.
test "any option that's given twice is refused by its long name" with scenarios {
  (option, again) = each(
    ("--old", "--old a"),
    ("--old", "--old=x"),
    ("--scan", "--scan b"),
    ("--scan", "--scan x"),
    ("--out", "--out new"),
    ("--out", "-o new"),
    ("--out", "-ox"),
    ("--choices", "--choices c"),
    ("--choices", "--choices x"),
    ("--arrivals-from", "--arrivals-from 7"),
    ("--arrivals-from", "--arrivals-from 8"),
  )

  options = "--old a --scan b {each("--out", "-o")} new --choices c --arrivals-from 7"
  with_tool(() => {
    expect run_command("move {options} {again}") == given_twice(option)
    expect run_command("move {again} {options}") == given_twice(option)
    expect read_file_bytes("new") is none and read_file_bytes("x") is none
  })
}

test "a move that's refused writes nothing" with scenarios {
  with_tool(() => {
    expect run_command("move --old notes --scan scan --out new").exit_code == 1
    expect run_command("move --old old --scan notes --out new").exit_code == 1
    expect run_command("move --old old --scan x --out new").exit_code == 2

    write_file("many", list_file.encode(list_of([station(1, 10, "One")], [[], [], [], [], [1]])))
    expect run_command("move --old many --scan old --out new") == CommandResult {
      exit_code: 1,
      stderr: "chanmove: the scan's revision 1 has no room for favorites E\n",
    }

    expect read_file_bytes("new") is none
  })
}

test "move obeys the choices" with scenarios {
  stations = [
    station(2, 40, "New"),
    station(9, 30, "Late", is_locked: true),
    station(10, 10, "One", region: 3),
  ]

  with_tool(() => {
    write_file("choices", "2 = 1\n1 = none\n")
    expect run_command("{move_command} --choices choices").stdout.contains("by choice")
    expect read_file_bytes("new") == list_file.encode(list_of(stations, [[9], [], [2]]))
  })
}

test "a file with no choices changes nothing" with scenarios {
  with_tool(() => {
    write_file("choices", "# 2 = 1\n")
    expect run_command("move --old old --scan scan --out other --choices choices")
      == run_command(move_command)
    expect read_file_bytes("other") == read_file_bytes("new")
  })
}

const move_from_notes: Str = "move --old notes --scan notes --out new --choices choices.txt"

test "choices that are well formed get as far as the lists" with scenarios {
  with_tool(() => {
    write_file(
      "choices.txt",
      "\u{feff}# my choices\r\n\r\n7=8\r\n\t5 = none  # closed\r\n6 = none\r\n8 = 7\r\n65535 = 65535",
    )
    expect run_command(move_from_notes)
      == CommandResult { exit_code: 1, stderr: "chanmove: \"notes\": it isn't a channel list\n" }
  })
}

fn refusal(message: Str) -> CommandResult {
  CommandResult { exit_code: 2, stderr: "chanmove: \"choices.txt\": {message}\n" }
}

test "choices that can't be read are refused before the lists are" with scenarios {
  malformed = "expected a choice such as 7 = 8 or 5 = none, with numbers from 1 to 65535"
  with_tool(() => {
    expect run_command(move_from_notes) == refusal("no such file or folder")
    write_file("choices.txt", "# my choices\n\n7 is 8\n")
    expect run_command(move_from_notes) == refusal("line 3: {malformed}")
    write_file("choices.txt", "7 = 8\n9 = 65536\n")
    expect run_command(move_from_notes) == refusal("line 2: {malformed}")
    write_file("choices.txt", "007 = 8\n5 = None\n")
    expect run_command(move_from_notes) == refusal("line 2: {malformed}")
    write_file("choices.txt", "7 = 8\r\n# one more\r1 = 1\r")
    expect run_command(move_from_notes) == refusal("line 2: {malformed}")
    write_file("choices.txt", "7 = 8\n5 = none\n7 = none\n")
    expect run_command(move_from_notes) == refusal("line 3: old channel 7 already has a choice")
    write_file("choices.txt", "7 = 8\n9 = 8\n")
    expect run_command(move_from_notes) == refusal("line 2: the scan's channel 8 is already chosen")
    expect read_file_bytes("new") is none
  })
}

test "choices that don't fit the lists are refused, and nothing is written" with scenarios {
  command = "{move_command} --choices choices.txt"
  with_tool(() => {
    write_file("choices.txt", "1 = 1\n3 = 2\n")
    expect run_command(command) == refusal("line 2: the old list has no channel 3")
    write_file("choices.txt", "1 = 9\n")
    expect run_command(command) == refusal("line 1: the scan has no channel 9")
    write_file("old", list_file.encode(list_of([station(1, 10, "One"), station(801, 10, "One")])))
    write_file("choices.txt", "\n801 = 1\n")
    expect run_command(command) == refusal(
      "line 2: no signal is left for 1, the station's lowest number, so choose one for it, or none"
    )
    expect read_file_bytes("new") is none
  })
}

test "the choices are never overwritten" with scenarios {
  with_tool(() => {
    write_file("choices.txt", "7 = 8\n")
    expect run_command("move --old notes --scan notes --out ./choices.txt --choices choices.txt")
      == CommandResult { exit_code: 2, stderr: "chanmove: --out would overwrite \"choices.txt\"\n" }
    expect read_file_bytes("choices.txt") == copy "7 = 8\n".bytes
  })
}

test "move puts arrivals where it's told to, in either revision" with scenarios {
  (written, revision) = (each("4", "000004"), each(channels.Revision.all))
  stations = [
    station(4, 40, "New"),
    station(9, 30, "Late", is_locked: true),
    station(1, 10, "One", region: 3),
  ]

  with_tool(() => {
    write_file("scan", list_file.encode(list_of(fresh_scan().stations, [], revision)))
    expect run_command("{move_command} --arrivals-from {written}").stdout
      .ends_with("Arrived:\n  4  New  region 0  scan 1\n")
    expect read_file_bytes("new") == list_file.encode(list_of(stations, [[9, 1]], revision))
  })
}

const move_arrivals: Str = "move --old notes --scan notes --out new --arrivals-from"

test "a number for the arrivals gets as far as the lists" with scenarios {
  number = each("1", "65535")
  with_tool(() => {
    expect run_command("{move_arrivals} {number}")
      == CommandResult { exit_code: 1, stderr: "chanmove: \"notes\": it isn't a channel list\n" }
  })
}

test "anything else is refused before the lists are read" with scenarios {
  value = each(
    " 0",
    " 65536",
    " ten",
    " +7",
    " -7",
    " 7.0",
    " 1,000",
    " 1_000",
    " 0x7",
    " ７",
    " none",
    " 99999999999999999999",
    "=",
    "",
  )
  with_tool(() => {
    refused = run_command("{move_arrivals}{value}")
    expect refused.exit_code == 2 and refused.stdout == ""
    expect refused.stderr.starts_with("chanmove: --arrivals-from")
    expect read_file_bytes("new") is none
  })
}

test "the help shows each option of a move" with scenarios {
  expected = """
    usage: chanmove move [options]
    write a new list, and report what changed
      --old LIST         the list with the household's arrangement (required)
      --scan LIST        the list from the fresh scan (required)
      -o, --out FILE     where to write the new list (required)
      --choices FILE     matches of your own, one on a line, as in 7 = 8 or 5 = none
      --arrivals-from N  put new channels on N, N + 1 and so on, skipping the old list's numbers
      -h, --help

    """

  with_tool(() => {
    expect run_command("move --help") == CommandResult { stdout: expected }
  })
}

test "no report is printed for a list that couldn't be written" with scenarios {
  with_tool(() => {
    expect run_command("move --old old --scan scan --out x/new")
      == CommandResult { exit_code: 3, stderr: "chanmove: \"x/new\": no such file or folder\n" }
  })
}

test "whatever fails, the new list is whole or isn't there" with scenarios {
  with_tool(() => check_all_or_nothing(move_command))
}

table Concurrent | arguments: Str {
  upgrade        | "move --old old --scan scan --out new"
  downgrade      | "move --old scan --scan old --out new"
  show           | "show new"
}

test "two commands at once act as if one ran after the other" (
  first: Concurrent,
  second: Concurrent,
) with scenarios {
  with_tool(() => check_concurrent(first.arguments, second.arguments))
}
