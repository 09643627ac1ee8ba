// chanmove move --old LIST --scan LIST --out FILE [--choices FILE] [--arrivals-from N]
// chanmove show LIST
import cli
import io
import system
import ./channels { ChannelList, Number }
import ./choices { Choices }
import ./list_file
import ./listing
import ./mover
import ./report

// Carries a household's channel order, favorites and locks into a fresh scan.
type Command =
  | move(Options)         // write a new list, and report what changed
  | show(list: cli.File)  // print a channel list

// These are all named, since swapping the old list and the scan would undo the owner's arrangement.
data Options {
  previous: cli.File,  // the list with the household's arrangement
  scan: cli.File,      // the list from the fresh scan
  out: cli.File,       // where to write the new list
  choices: cli.File?,  // matches of your own, one on a line, as in 7 = 8 or 5 = none
  // put new channels on N, N + 1 and so on, skipping the old list's numbers
  arrivals_from: ChannelNumber?,
}

// An option of type Number would accept a sign, which a file of choices doesn't.
data ChannelNumber { number: Number }

ChannelNumber is Shown {
  fn text(self) -> Text { "{@number}" }
}

ChannelNumber is FromText {
  misfit = "has to be a number from 1 to 65535"

  fn read(text: Str) -> ChannelNumber? { ChannelNumber { number: try channels.parse_number(text) } }
}

Command is cli.Cli

Options is cli.Cli {
  previous as "--old LIST",
  scan as "--scan LIST",
  out as "-o --out FILE",
  choices as "--choices FILE",
  arrivals_from as "--arrivals-from N"
}

table Trouble  | exit_code: u8 {
  bad_list     | 1
  unreadable   | 2
  bad_choices  | 2
  out_is_input | 2
  unwritable   | 3
}

data Failure { trouble: Trouble, message: Text }

// The only thing that's ever written is the list that the rules are proved of.
claim never uses files except [files.read, io.save]
claim never uses io.save except [move_channels]

claim before io.save(_, file, _) {
  any mover.carry_over(_, _, _, _) returned moved {
    any list_file.encode(list) returned encoded { list == moved.list and encoded == file }
  }
}

fn read_input(file: cli.File) -> List<u8> {
  io.read(file.path()) catch e { fail Failure { trouble: :unreadable, message: "{e}" } }
}

fn load(file: cli.File) -> ChannelList {
  contents = read_input(file)
  list_file.decode(contents) catch damage {
    fail Failure { trouble: :bad_list, message: "\"{file.text()}\": {list_file.explain(damage)}" }
  }
}

fn load_choices(file: cli.File) -> Choices {
  contents = read_input(file)
  choices.parse(contents) catch refusal { fail bad_choices(file, refusal) }
}

fn bad_choices(file: cli.File, refusal: choices.Refusal) -> Failure {
  Failure { trouble: :bad_choices, message: "\"{file.text()}\": {choices.explain(refusal)}" }
}

fn print(text: Str) {
  io.with_stdout(add => add(text)) catch e {
    fail Failure { trouble: :unwritable, message: "the output is incomplete: {e}" }
  }
}

fn refuse_to_overwrite(input: cli.File, out: cli.File) {
  // --out is looked up first, so that a failure after that is the input's.
  _ = io.stat(out.path()) catch e { fail Failure { trouble: :unwritable, message: "{e}" } }
  is_same = io.is_same_file(input.path(), out.path()) catch e {
    fail Failure { trouble: :unreadable, message: "{e}" }
  }

  if is_same {
    fail Failure { trouble: :out_is_input, message: "--out would overwrite \"{input.text()}\"" }
  }
}

fn no_room(scan: ChannelList, list: Size) -> Failure {
  letter = channels.favorites_letter(list)
  message = "the scan's revision {scan.revision.number} has no room for favorites {letter}"
  Failure { trouble: :bad_list, message }
}

spec fn is_apart(input: Path, out: Path) -> Bool {
  any io.is_same_file(first, second) returned is_same {
    first == input and second == out and not is_same
  }
}

spec fn was_read(list: ChannelList, file: Path) -> Bool {
  any io.read(path, _) returned contents {
    path == file
      and any list_file.decode(bytes) returned decoded { bytes == contents and decoded == list }
  }
}

spec fn were_read(chosen: Choices, file: Path) -> Bool {
  any io.read(path, _) returned contents {
    path == file
      and any choices.parse(bytes) returned parsed { bytes == contents and parsed == chosen }
  }
}

fn move_channels(options: Options) {
  // It only saves to --out, once that has been found to be none of the inputs.
  claim before io.save(path, _, _) {
    path == options.out.path()
      and is_apart(options.previous.path(), path)
      and is_apart(options.scan.path(), path)
      and if options.choices is some(file) { is_apart(file.path(), path) } else { true }
  }

  // The move is from what --old holds to what --scan holds, with what --choices holds, and
  // its arrivals start where --arrivals-from says.
  claim before mover.carry_over(previous, scan, chosen, arrivals_from) {
    arrivals_from == options.arrivals_from?.number
      and was_read(previous, options.previous.path())
      and was_read(scan, options.scan.path())
      and if options.choices is some(file) {
        were_read(chosen, file.path())
      } else {
        chosen.all.is_empty()
      }
  }

  claim if succeeds { io.save returned _ }

  refuse_to_overwrite(options.previous, options.out)
  refuse_to_overwrite(options.scan, options.out)
  if options.choices is some(file) { refuse_to_overwrite(file, options.out) }

  chosen = if options.choices is some(file) { load_choices(file) } else { Choices() }
  previous = load(options.previous)
  scan = load(options.scan)
  moved = mover.carry_over(previous, scan, chosen, options.arrivals_from?.number) catch e {
    fail match e {
      mover.NoRoomForFavorites(full) => no_room(scan, full.list)
      choices.Refusal(refusal) =>
        bad_choices(options.choices else panic("there were choices"), refusal)
    }
  }

  io.save(options.out.path(), list_file.encode(moved.list)) catch e {
    fail Failure { trouble: :unwritable, message: "{e}" }
  }

  print(report.describe(previous, scan, moved))
}

fn run(command: Command) {
  match command {
    :move(options) => move_channels(options)
    :show(file) => print(listing.describe(load(file)))
  }
}

fn main() -> u8 {
  command = cli.read<Command>("chanmove", reject_repeats: true) catch e { return cli.report(e) }
  run(command) catch failure {
    return io.report(failure.trouble.exit_code, "chanmove: {system.unquoted_line(failure.message)}")
  }

  0
}
