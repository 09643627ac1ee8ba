// chanmove show LIST
import cli
import io
import system
import ./channels { ChannelList }
import ./list_file
import ./listing

// Carries a household's channel order, favorites and locks into a fresh scan.
type Command =
  | show(list: cli.File)  // print a channel list

Command is cli.Cli

table Trouble | exit_code: u8 {
  bad_list    | 1
  unreadable  | 2
  unwritable  | 3
}

data Failure { trouble: Trouble, message: Text }

fn load(file: cli.File) -> ChannelList {
  contents = io.read(file.path()) catch e { fail Failure { trouble: :unreadable, message: "{e}" } }
  list_file.decode(contents) catch damage {
    fail Failure { trouble: :bad_list, message: "\"{file.text()}\": {list_file.explain(damage)}" }
  }
}

fn print(text: Str) {
  io.with_stdout(add => add(text)) catch e {
    fail Failure { trouble: :unwritable, message: "the output is incomplete: {e}" }
  }
}

fn run(command: Command) {
  match command {
    :show(file) => print(listing.describe(load(file)))
  }
}

fn main() -> u8 {
  command = cli.read<Command>("chanmove") catch e { return cli.report(e) }
  run(command) catch failure {
    return io.report(failure.trouble.exit_code, "chanmove: {system.unquoted_line(failure.message)}")
  }

  0
}
