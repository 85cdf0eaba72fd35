import server/scenarios { run_command }
import ./export_model
import ./helpers { Letters, Semitones, Step, key_of, note_list }
import ./intervals { Interval }
import ./legacy { Legacy }
import ./tool { with_tool }
import ./transposition { transpose }

test "a key is offered once for all parts" {
  expect about_spelling(Legacy.read_score("part A\nkey Abm\npart B\nkey Abm\nkey Gb"), [])
    == ["Abm has 7 flats, and G#m has 5 sharps. To use it, add --accept G#m"]
}

test "accepting the keys that are offered leaves none with more than six signs" (
  steps: List<Step>,
  letters: Letters,
  semitones: Semitones,
) {
  (original, interval) = (Legacy.read_score(note_list(steps)), Interval { letters, semitones })
  offered = about(transpose(original, interval), [])
    .filter_map(warning => warning.cut_text("add --accept ").1.map(key_of))

  simpler = transpose(original, interval, offered)
  expect keys_in(simpler).all(key => key.signature().abs() <= 6)
  expect about_spelling(simpler, offered).all(warning => warning.contains("more than a double"))
}

test "an accepted key that wasn't used is pointed out" {
  expect about_spelling(Legacy.read_score("part A\nkey Ab"), [key_of("Ab"), key_of("Abm")])
    == ["Abm isn't a simpler equivalent of any key here"]
}

test "triple signs are pointed out" {
  expect about_spelling(Legacy.read_score("part A\nkey C\nF##4/4 F###4/4\n[C/Bbbb]"), []) == [
    "line 3: F###4/4 needs more than a double sharp or flat",
    "line 4: [C/Bbbb] needs more than a double sharp or flat",
  ]
}

// Some of these can't be counted, and some can be counted but not exported.
table Filling     | text: Str {
  half            | "C4/2"
  triplets        | "C4/6 r/6 C4/6"
  short           | "r/4.."
  long            | "C4/2 r/4"
  chords          | "[C] [N.C.]"
  odd_length      | "C4/1 r/5"
  nothing         | ""
  late_chord      | "C4/4 [G7]"
  remote_key      | "C4/2\nkey G#\nF####4/4"
  tie_over_chords | "C4/2~ | [C] | C4/4"
}

table Change | text: Str {
  unchanged  | ""
  two_four   | "time 2/4\n"
  three_four | "time 3/4\n"
  twice      | "time 1/4\nkey F\ntime 4/8\n"
}

data DrawnPart { bars: List<(Change, Filling)>, closing: Change }

fn DrawnPart.written(self, name: Str) -> Text {
  music = @bars.map(((change, filling)) => "{change.text}{filling.text} |\n").join("")
  "part {name}\nrange D4 D5\nkey C\n{music}{@closing.text}"
}

test "page alone warns of each part's first miscounted bar, ahead of the other warnings" (
  viola: DrawnPart,
  cello: DrawnPart,
) with scenarios {
  input = viola.written("Viola") + cello.written("Cello")
  with_tool(() => {
    shifted = run_command("shift - --up m2", input: input)
    expect not shifted.stderr.contains("its time")
    expect run_command("compare - --up m2", input: input).stderr == shifted.stderr

    for passage in ["", " --bars 1"] {
      outcome = run_command("page - --up m2{passage}", input: input)
      expect outcome.exit_code == 0
      expect outcome.stderr == export_model.miscount_warnings(shifted.stdout) + shifted.stderr
    }
  })
}
