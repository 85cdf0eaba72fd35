// The warnings that only `page` gives, about bars that don't fit their time.
import server/scenarios { CommandResult, run_command }
import /src/plain_model
import /src/tool { with_tool }

// Some of these can't be counted, and some can be counted but not exported.
table Filling     | text: Str {
  half            | "C4/2"
  triplets        | "C4/6 r/6 C4/6"
  short           | "r/4.."
  long            | "C4/2 r/4"
  chords          | "[C] [N.C.]"
  odd_length      | "C4/1 r/5"
  nothing         | ""
  late_chord      | "C4/4 [G7]"
  remote_key      | "C4/2\nkey G#\nF####4/4"
  tie_over_chords | "C4/2~ | [C] | C4/4"
}

table Change | text: Str {
  unchanged  | ""
  two_four   | "time 2/4\n"
  three_four | "time 3/4\n"
  twice      | "time 1/4\nkey F\ntime 4/8\n"
}

data DrawnPart { bars: List<(Change, Filling)>, closing: Change }

fn DrawnPart.written(self, name: Str) -> Text {
  music = @bars.map(((change, filling)) => "{change.text}{filling.text} |\n").join("")
  "part {name}\nrange D4 D5\nkey C\n{music}{@closing.text}"
}

test "page warns of a missed barline, even outside the passage" with scenarios {
  input = "part Voice\nrange A3 E5\nkey C\ntime 2/4\nC4/2 D4/2 | E4/2 |\n"
    + "part Violin\nrange G3 E7\nkey C\ntime 2/4\nC4/2 | D4/2 | E4/2 |\n"
  with_tool(() => {
    expect run_command("page - --up M2 --bars 2", input: input) == CommandResult {
      stdout: "Voice\n  bar 2: (D 2♯) F4/2\n\nViolin\n  bar 2: (D 2♯) E4/2\n",
      stderr: "transposer: Voice, bar 1: it's 1/2 longer than its time, 2/4\n",
    }
  })
}

test "page passes over the bars that it can't count, and stops at a part's first miscount"
    with scenarios {
  input = "part Violin\nrange G3 E7\nkey Dm\ntime 2/4\nA4/8 | D4/5 | [A7] |\n"
    + "time 3/4\nF4/4 E4/4 D4/8 | D4/1 | D4/4 |\n"
  stdout = """
    Violin
      bar 1: (Cm 3♭) G4/8
      bar 2: C4/5
      bar 3: [G7]
      bar 4: E4/4 D4/4 C4/8
      bar 5: C4/1
      bar 6: C4/4

    """
  stderr = "transposer: Violin, bar 4: it's 1/8 shorter than its time, 3/4\n"
  with_tool(() => {
    expect run_command("page - --to Cm", input: input) == CommandResult { stdout, stderr }
  })
}

test "page counts a last bar by its own time, though a chord symbol ends it" with scenarios {
  input = "part Guitar\nrange E3 B5\nkey C\nC4/1 |\ntime 2/4\nC4/2 | C4/2. [G7] |\ntime 3/4\n"
  with_tool(() => {
    expect run_command("page - --up M2", input: input) == CommandResult {
      stdout: "Guitar\n  bar 1: (D 2♯) D4/1\n  bar 2: D4/2\n  bar 3: D4/2. [A7]\n",
      stderr: "transposer: Guitar, bar 3: it's 1/4 longer than its time, 2/4\n",
    }
  })
}

test "page alone warns of each part's first miscounted bar, ahead of the other warnings" (
  viola: DrawnPart,
  cello: DrawnPart,
) with scenarios {
  input = viola.written("Viola") + cello.written("Cello")
  with_tool(() => {
    shifted = run_command("shift - --up m2", input: input)
    expect not shifted.stderr.contains("its time")
    expect run_command("compare - --up m2", input: input).stderr == shifted.stderr

    for passage in ["", " --bars 1"] {
      outcome = run_command("page - --up m2{passage}", input: input)
      expect outcome.exit_code == 0
      expect outcome.stderr == plain_model.miscount_warnings(shifted.stdout) + shifted.stderr
    }
  })
}
