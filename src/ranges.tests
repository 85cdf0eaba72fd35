import sim
import server/scenarios { run_command }
import ./helpers { MiddleOctave, NoteName, Step, note_list, part_of }
import ./tool { bass_warning, with_tool }

fn flagged(range: Str, music: Str) -> List<Text> {
  flags(part_of("{range}\n{music}")).map(flag => "{flag}")
}

test "both ends are in range, however they're spelled" {
  expect flagged("range G3 E7", "G3/4 F##3/4 Abb3/4 E7/4 Fb7/4 D##7/4 [C/F] r/4").is_empty()
}

test "a semitone beyond either end is flagged, in each bar where it's held" {
  expect flagged("range G3 E7", "C4/4 Gb3/4~ | Gb3/2 | r/2 | E#7/2") == [
    "bar 1: Gb3 is below the range G3 to E7",
    "bar 2: Gb3 is below the range G3 to E7",
    "bar 4: E#7 is above the range G3 to E7",
  ]
}

test "a part with no range has no flags" { expect flagged("", "C-1/4 G9/4").is_empty() }

test "a note that the transposition takes out of range is flagged" with scenarios {
  with_tool(() => {
    expect run_command("shift duet --down M2").stderr == bass_warning

    outcome = run_command("{each("shift", "page")} duet --down m3")
    expect outcome.exit_code == 0 and outcome.stdout.contains("[Bm] B1/2")
    expect outcome.stderr
      == "transposer: Violin, bar 1: F#3 is below the range G3 to E7\n" + bass_warning
  })
}

test "each part is flagged by its own range" with scenarios {
  input = "part Voice\nrange A3 E5\nkey C\nC3/2 | E5/2\npart Bass\nrange E2 G4\nkey C\nC3/2 G4/2"
  with_tool(() => {
    expect run_command("shift - --up m2", input: input).stderr.lines() == [
      "transposer: Voice, bar 1: Db3 is below the range A3 to E5",
      "transposer: Voice, bar 2: F5 is above the range A3 to E5",
      "transposer: Bass, bar 1: Ab4 is above the range E2 to G4",
    ]
  })
}

// The rest is a plain model, which reads a note list's text and shares no code with the command.
fn piano_key(name: Str) -> Int {
  octave = name[1..].trim_chars(ascii_set("#b")).to_int() else panic("a pitch has an octave")
  white_key = "C.D.EF.G.A.B".find(name[0]) else panic("a pitch has a letter")
  12 * octave + white_key + name.count("#") - name.count("b")
}

// Returns each part's name with its flags.
fn model_flags(text: Str) -> List<(Text, List<Text>)> {
  text.split_text("part ").list()[1..].map(part => {
    lines = part.lines()
    (copy lines[0], model_part_flags(lines[1..]))
  })
}

fn model_part_flags(lines: [Str]) -> List<Text> {
  ["range", low, high] = lines[0].words().list() else return []
  var found = List<Text>(), bar = 1, has_music = false
  for line in lines[1..] {
    for word in line.cut('%').0.words() {
      if word == "|" and has_music { (bar, has_music) = (bar + 1, false) }
      if word.starts_with("[") or word.contains("/") { has_music = true }
      if word.starts_with("[") or not word.contains("/") { continue }
      name = word.cut('/').0
      if name == "r" or piano_key(low) <= piano_key(name) <= piano_key(high) { continue }
      side = if piano_key(name) < piano_key(low) { "below" } else { "above" }
      found.push("bar {bar}: {name} is {side} the range {low} to {high}")
    }
  }

  found
}

data Instrument { ends: [(NoteName, MiddleOctave); 2], steps: List<Step> }

fn Instrument.written(self, name: Str) -> Text {
  ends = @ends.map(((note, octave)) => "{note}{octave}").sorted_by(end => piano_key(end))
  note_list(@steps)
    .replace("Violin\nrange G3 E7", "{name}\nrange {ends.join(" ")}")
    .replace("Bandoneón", "Bandoneón after {name}")
}

test "each command flags just the notes that each part can't play" (
  viola: Instrument,
  cello: Instrument,
) with scenarios {
  input = viola.written("Viola") + "\n" + cello.written("Cello")
  options = sim.one_of(["--up P1", "--up m3", "--down A2", "--to G#m", "--up A4 --accept Bb"])
  with_tool(() => {
    parts = model_flags(run_command("shift - {options}", input: input).stdout)
    expect parts.size >= 2

    warnings = parts.flat_map(((name, lines)) => lines.map(line => "transposer: {name}, {line}"))
    for command in ["shift", "page", "compare"] {
      outcome = run_command("{command} - {options}", input: input)
      expect outcome.exit_code == 0 and flags_in(outcome.stderr) == warnings
      if command == "compare" {
        reports = outcome.stdout.split_text("\n\n").list()
        for at, (_, lines) in parts { expect flags_in(reports[at]) == lines }
      }
    }
  })
}

fn flags_in(output: Str) -> List<Text> {
  output.lines().filter(line => line.contains(" the range ")).map(line => copy line.trim())
}
