// transposer COMMAND FILE [OPTIONS]
//
// Transposes every part of a note list, and keeps its spelling.
import cli
import io
import system
import ./comparison { Comparison, Disagreement }
import ./destinations { Destination }
import ./intervals { Interval }
import ./keys { Tonality }
import ./reports
import ./scores { Mistake }
import ./warnings

// Transposes every part of a note list, and keeps its spelling.
type Command =
  | shift(file: cli.FileOrDash, Options)    // write the transposed note list
  | page(file: cli.FileOrDash, Options)     // show each part as its player will see it
  | compare(file: cli.FileOrDash, Options)  // compare each part with the old transposition

data Options {
  up: Text?,                 // go up by an interval, such as m3 or P5
  down: Text?,               // go down by an interval
  to: Tonality?,             // go the nearer way to this opening key, such as Fm
  accepted: List<Tonality>,  // use this simpler key in place of its equivalent
}

Command is cli.Cli

Options is cli.Cli {
  up as "--up INTERVAL", down as "--down INTERVAL", to as "--to KEY", accepted as "--accept KEY"
}

type BadOption { reason: LogLine }

fn parse_interval(name: Str) -> Interval {
  Interval.parse(name) else fail BadOption { reason: "{name} isn't an interval such as m3 or P5" }
}

fn Options.destination(self) -> Destination {
  match (@up, @down, @to) {
    (some(name), none, none) => :interval(parse_interval(name))
    (none, some(name), none) => :interval(parse_interval(name).reversed())
    (none, none, some(key)) => :key(key)
    else => fail BadOption { reason: "give just one of --up, --down and --to" }
  }
}

fn transpose_file(file: cli.FileOrDash, options: Options) -> Comparison {
  destination = options.destination()
  bytes = io.reader_or_stdin(file.path()).read_all()
  text = bytes.utf8() else fail not_utf8(bytes)
  Comparison.of(text, destination, options.accepted)
}

fn not_utf8(bytes: [u8]) -> Mistake {
  lines = bytes.split('\n').list()
  at = lines.find_where(line => line.utf8() is none) else panic("some line isn't UTF-8")
  Mistake { line: at + 1, reason: "the text isn't UTF-8" }
}

fn run(command: Command) {
  :shift(file, options) | :page(file, options) | :compare(file, options) = command
  both = transpose_file(file, options)
  io.write_stdout(match command {
    :shift(_, _) => "{both.new_score}"
    :page(_, _) => reports.page(both.new_score)
    :compare(_, _) => reports.compare(both)
  })

  for warning in warnings.about(both.new_score, options.accepted) {
    io.print_error("transposer: {warning}")
  }
}

fn main() -> u8 {
  // Music is only printed once it has been found to sound like the old transposition.
  claim before io.write_stdout(_) { Comparison.of returned _ }
  claim never uses Stdout except [io.write_stdout, cli.read, cli.report]  // cli prints the help.
  claim if (Comparison.of failed Disagreement) { result == 3 and io.write_stdout never called }

  command = cli.read<Command>("transposer") catch e { return cli.report(e) }
  run(command) catch failure {
    return match failure {
      Mistake(e) => io.report(1, "transposer: line {e.line}: {system.unquoted_line(e.reason)}")
      BadOption(e) => cli.report(cli.invalid("transposer", e.reason))
      io.Error(e) => io.report(2, "transposer: {e}")
      Disagreement(_) =>
        io.report(3, "transposer: the old and new transpositions sound different, which is a bug")
    }
  }

  0
}
