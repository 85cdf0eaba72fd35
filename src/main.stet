// transposer COMMAND FILE [OPTIONS]
//
// Transposes every part of a note list, and keeps its spelling.
import cli
import io
import system
import ./comparison { Comparison, Disagreement }
import ./destinations { Destination }
import ./exports { Export, Refusal }
import ./intervals { Interval }
import ./keys { Tonality }
import ./musicxml
import ./passages { Passage }
import ./reports { NoSuchBar }
import ./scores { Mistake, Score }
import ./warnings

// Transposes every part of a note list, and keeps its spelling.
type Command =
  | shift(file: cli.FileOrDash, Options)  // write the transposed note list
  | page(file: cli.FileOrDash, Options, PageOptions)  // show each part as its player will see it
  | compare(file: cli.FileOrDash, Options)  // compare each part with the old transposition
  | export(file: cli.FileOrDash, Options)  // write the transposed score as MusicXML

data Options {
  up: Text?,                 // go up by an interval, such as m3 or P5
  down: Text?,               // go down by an interval
  to: Tonality?,             // go the nearer way to this opening key, such as Fm
  accepted: List<Tonality>,  // use this simpler key in place of its equivalent
}

data PageOptions {
  bars: Passage?,  // show only these bars, such as 5-8 or 5
}

Command is cli.Cli
PageOptions is cli.Cli { bars as "--bars BARS" }

Options is cli.Cli {
  up as "--up INTERVAL", down as "--down INTERVAL", to as "--to KEY", accepted as "--accept KEY"
}

type BadOption { reason: LogLine }

fn parse_interval(name: Str) -> Interval {
  Interval.parse(name) else fail BadOption { reason: "{name} isn't an interval such as m3 or P5" }
}

// Just one of --up, --down and --to was given, and it names this destination.
spec fn Options.asks_for(self, destination: Destination) -> Bool {
  match destination {
    :key(key) => @to == key and @up is none and @down is none
    :interval(interval) => @to is none and match (@up, @down) {
      (some(name), none) => Interval.parse(name) == interval
      (none, some(name)) => Interval.parse(name) is some(upward)
        and interval.letters == -upward.letters
        and interval.semitones == -upward.semitones
      else => false
    }
  }
}

fn Options.destination(self) -> Destination {
  claim if succeeds { @asks_for(result) }

  match (@up, @down, @to) {
    (some(name), none, none) => :interval(parse_interval(name))
    (none, some(name), none) => :interval(parse_interval(name).reversed())
    (none, none, some(key)) => :key(key)
    else => fail BadOption { reason: "give just one of --up, --down and --to" }
  }
}

fn transpose_file(file: cli.FileOrDash, options: Options) -> Comparison {
  claim if succeeds {
    any Comparison.of(text, destination, accepted) returned both {
      result == both
        and options.asks_for(destination)
        and accepted == options.accepted
        and any io.Reader.read_all returned bytes { bytes == text.bytes }
    }
  }

  destination = options.destination()
  bytes = io.reader_or_stdin(file.path()).read_all()
  text = bytes.utf8() else fail not_utf8(bytes)
  Comparison.of(text, destination, options.accepted)
}

fn not_utf8(bytes: [u8]) -> Mistake {
  // Lines are counted as the reader counts them. CR LF comes first, since it's only one break.
  var with_line_feeds = copy bytes
  for line_break in ["\r\n", "\r", "\u{b}", "\u{c}", "\u{85}", "\u{2028}", "\u{2029}"] {
    with_line_feeds = with_line_feeds.replace(line_break, "\n")
  }

  lines = with_line_feeds.split('\n').list()
  at = lines.find_where(line => line.utf8() is none) else panic("some line isn't UTF-8")
  Mistake { line: at + 1, reason: "the text isn't UTF-8" }
}

// Standard output holds this command's view of `both`, and nothing else.
spec fn Command.has_printed(self, options: Options, both: Comparison) -> Bool {
  match self {
    :shift(_, given) => given == options and io.printed() == "{both.new_score}".bytes
    :page(_, given, view) => given == options and match view.bars {
      none => io.printed() == reports.page(both.new_score).bytes
      some(passage) =>
        reports.excerpt(both.new_score, passage) returns text and io.printed() == text.bytes
    }
    :compare(_, given) => given == options and io.printed() == reports.compare(both).bytes
    :export(_, given) => given == options and any exported: Export {
      Export.of(both.new_score) returns exported
        and io.printed() == musicxml.document(exported).bytes
    }
  }
}

fn Command.warning_lines(self, score: Score, accepted: [Tonality]) -> Text {
  all = match self {
    :page(_, _, _) => warnings.for_page(score, accepted)
    :shift(_, _) | :compare(_, _) | :export(_, _) => warnings.about(score, accepted)
  }

  all.map(warning => "transposer: {warning}\n").join("")
}

fn run(command: Command) {
  claim if succeeds {
    any transpose_file(_, options) returned both { command.has_printed(options, both) }
  }

  claim if succeeds {
    any transpose_file(_, options) returned both {
      Stderr.write(command.warning_lines(both.new_score, options.accepted).bytes) returned :done
    }
  }

  :shift(file, options)
    | :page(file, options, _)
    | :compare(file, options)
    | :export(file, options) = command
  both = transpose_file(file, options)
  io.write_stdout(match command {
    :shift(_, _) => "{both.new_score}"
    :page(_, _, view) => match view.bars {
      none => reports.page(both.new_score)
      some(passage) => reports.excerpt(both.new_score, passage)
    }
    :compare(_, _) => reports.compare(both)
    :export(_, _) => musicxml.document(Export.of(both.new_score))
  })

  // The run mustn't succeed if a warning is lost, and io.print_error wouldn't tell us.
  if Stderr.write(command.warning_lines(both.new_score, options.accepted)) is :failed(reason) {
    fail io.Error { path: "standard error", reason }
  }
}

fn main() -> u8 {
  claim if result == 0 and cli.read<Command> never failed {
    any cli.read<Command> returned asked { run(asked) returned _ }
  }

  // Music is only printed once it has been found to sound like the old transposition.
  claim before io.write_stdout(_) { Comparison.of returned _ }
  claim never uses Stdout except [io.write_stdout, cli.read, cli.report]  // cli prints the help.
  claim if Comparison.of failed Disagreement {} { result == 3 and io.write_stdout never called }

  command = cli.read<Command>("transposer") catch e { return cli.report(e) }
  run(command) catch failure {
    return match failure {
      Mistake(e) => io.report(1, "transposer: line {e.line}: {system.unquoted_line(e.reason)}")
      Refusal(e) => io.report(1, "transposer: {system.unquoted_line(e.text())}")
      NoSuchBar(e) => io.report(2, "transposer: {system.unquoted_line(e.text())}")
      BadOption(e) => cli.report(cli.invalid("transposer", e.reason))
      io.Error(e) => io.report(2, "transposer: {e}")
      Disagreement(_) =>
        io.report(3, "transposer: the old and new transpositions sound different, which is a bug")
    }
  }

  0
}
