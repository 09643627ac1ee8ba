// These tests run the real main on a simulated machine.
import server/scenarios { CommandResult, run_command, start_command, write_file }
import ./samples { list_of, station, strong, weak }

fn old_list() -> ChannelList {
  stations = [
    station(1, 10, "One", region: 3, on: strong),
    station(2, 20, "Kids"),
    station(9, 30, "Late", on: weak, is_locked: true),
  ]

  list_of(stations, [[9, 1], [], [2]], :one)
}

// Runs a test's commands on a machine that has an old list.
fn with_tool(scene: fn()) {
  scenarios.run(main, autostart: false, files: [("notes", "not a list")], () => {
    write_file("old", list_file.encode(old_list()))
    scene()
  })
}

test "show prints the channels in order, and the favorites" with scenarios {
  expected = """
    Revision 1: 3 channels on 3 frequencies

    No.  Name  Region  Ids   Signal
      1  One   3       7:10  618.000 MHz, 90%
      2  Kids  0       7:20  522.000 MHz, 60%
      9  Late  0       7:30  474.000 MHz, 30%  locked

    Favorites A: 9, 1
    Favorites C: 2

    """

  with_tool(() => {
    expect run_command("show old") == CommandResult { stdout: expected }
  })
}

test "a broadcast name can't control the terminal" with scenarios {
  with_tool(() => {
    write_file("odd", list_file.encode(list_of([station(1, 1, "A\u{1b}[2J\nB")])))
    expect run_command("show odd").stdout.contains("A\u{fffd}[2J\u{fffd}B")
  })
}

test "a file that's missing or isn't a list is reported" with scenarios {
  with_tool(() => {
    expect run_command("show notes")
      == CommandResult { exit_code: 1, stderr: "chanmove: \"notes\": it isn't a channel list\n" }
    expect run_command("show x")
      == CommandResult { exit_code: 2, stderr: "chanmove: \"x\": no such file or folder\n" }
    expect run_command("show").exit_code == 2
    expect run_command("--help").stdout.contains("usage")
  })
}

test "a reader that goes away ends the tool with 141" with scenarios {
  with_tool(() => {
    process = start_command("show old")
    process.close_output()
    expect process.wait_for_exit(1m) == 141
  })
}
