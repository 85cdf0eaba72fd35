// These tests run `export`. The files in golden/ are the arranger's own examples of its layout.
import sim
import server/scenarios { CommandResult, run_command }
import /src/helpers { NoteName }
import /src/plain_model
import /src/tool { with_tool }

const duet_xml: Str = embed "golden/duet.musicxml"
const viola_xml: Str = embed "golden/viola.musicxml"
const guitar_xml: Str = embed "golden/guitar.musicxml"
const voice_xml: Str = embed "golden/voice.musicxml"

test "two parts with a pickup, and the warnings that shift gives" with scenarios {
  input = """
    part Voice
    range C4 E5
    key Dm
    time 2/4
    A4/8 | Bb4/8. A4/16 G#4/4~ | G#4/8 G#4/8 C#4/4 |
    key D
    D4/4. |

    part Cello & Bass <low>
    clef bass
    range E2 G4
    time 2/4
    key Dm
    r/8 | [Bb7] Bb2/2 | [Em7b5/G] G2/4 [A7b9/C#] C#3/4 |
    key D
    [D] D3/4 r/8 |

    """
  stderr = "transposer: Voice, bar 3: B3 is below the range C4 to E5\n"
  with_tool(() => {
    expect run_command("export - --to Cm", input: input)
      == CommandResult { stdout: duet_xml, stderr }
  })
}

test "triplets, dots, ties and changes of key and time" with scenarios {
  input = """
    part Viola
    range C3 E6
    clef alto
    key Dm
    time 2/4
    A3/12 G#3/12 r/12 A3/4~ |
    time 3/4
    key D
    A3/4~ A3/8.. Bb3/32
    key Gm
    F#4/4
    key Dm
    | D4/2. |
    key A

    """

  // The last key isn't written, but it gets the warning that shift would give.
  stderr = "transposer: G# has 8 sharps, and Ab has 4 flats. To use it, add --accept Ab\n"
  with_tool(() => {
    expect run_command("export - --to C#m --accept Db", input: input)
      == CommandResult { stdout: viola_xml, stderr }
  })
}

test "bars of chord symbols, and a part with no music" with scenarios {
  input = """
    part Flute
    key Dm

    part Guitar
    key Dm
    time 4/4
    [Dm] [Gm7/Bb] | [Bbmaj7] [C#°7] r/4 [N.C.] r/2. | [Dm(maj7)] |

    """
  stderr = "transposer: Flute has no music\n"
  with_tool(() => {
    expect run_command("export - --up m3", input: input)
      == CommandResult { stdout: guitar_xml, stderr }
  })
}

test "a key that keeps the signature is exported, and so is the natural after it" with scenarios {
  input = "part Voice\nrange A3 E5\nkey Bm\ntime 2/4\nA#4/4\nkey D\nA4/4 |\n"
  with_tool(() => {
    expect run_command("export - --to Am", input: input) == CommandResult { stdout: voice_xml }
  })
}

test "a key that's left out of the export doesn't cost a note its sign" with scenarios {
  (note, sign) = each(("G4", "natural"), ("G#4", "sharp"))
  input = "part Voice\nkey Am\ntime 2/4\nG#4/4.\nkey Em\nkey C\n{note}/8 |\n"
  with_tool(() => {
    expect run_command("export - --up P1", input: input).stdout
      .contains("<type>eighth</type><accidental>{sign}</accidental>")
    expect compare_with_model(input, "--up P1") == 0
  })
}

test "a refused export exits with 1, says why and writes nothing" with scenarios {
  (options, input, message) = each(
    (
      "--up M2",
      "part Violin\nrange G3 E7\nkey Dm\ntime 2/4\nA4/8 | D4/2 | F4/8. E4/16 D4/8 | D4/2. |\n",
      "Violin, bar 3: it's 1/8 shorter than its time, 2/4",
    ),
    (
      "--up M2",
      "part Voice\nrange A3 E5\nkey Dm\ntime 2/4\nA4/8 | D4/2 |\npart Guitar\nkey Dm\ntime 2/4\n[A7] | [Dm] |\n",
      "Guitar, bar 1: it's 3/8 longer than in Voice",
    ),
    (
      "--to G#m",
      "part Voice\nrange A3 E5\nkey Am\ntime 2/4\nE4/2 |\nkey A\nA4/2 |\n",
      "Voice, bar 2: G# has more than seven signs. To mend it, add --accept Ab",
    ),
    (
      "--up A1",
      "part Bandoneón \"I\"\nkey C\ntime 2/4\nF###4/2",
      "Bandoneón \"I\", bar 1: F####4/2 needs more than a triple sharp or flat",
    ),
    ("--up M2", "part Voice\nkey Am\ntime 2/4\n", "there's no music to export"),
  )
  with_tool(() => {
    expect run_command("export - {options}", input: input)
      == CommandResult { exit_code: 1, stderr: "transposer: {message}\n" }
  })
}

test "no name makes the XML ill-formed" with scenarios {
  input = "part Viola  d'amore \"1\" ]]> &lt; \u{0}\u{1b}\u{fffe}\u{ffff}𝄞\nkey C\ntime 2/4\nr/2"
  name = "Viola d'amore \"1\" ]]&gt; &amp;lt; {"\u{fffd}".repeat(4)}𝄞"
  with_tool(() => {
    expect run_command("export - --up P1", input: input).stdout
      .contains("<part-name>{name}</part-name>")
  })
}

// Returns the exit code.
fn compare_with_model(input: Str, options: Str) -> Int {
  shifted = run_command("shift - {options}", input: input)
  outcome = run_command("export - {options}", input: input)
  if shifted.exit_code != 0 {
    expect outcome == shifted
  } else if plain_model.refusal(shifted.stdout) is some(start) {
    expect outcome.exit_code == 1 and outcome.stdout == ""
    expect outcome.stderr.starts_with("transposer: {start}")
  } else {
    page = run_command("page - {options}", input: input).stdout
    stdout = plain_model.document(shifted.stdout, page)
    expect outcome == CommandResult { stdout, stderr: shifted.stderr }
  }

  outcome.exit_code
}

test "every accidental, length and kind of chord is written as the model has it" with scenarios {
  input = """
    part A
    key C
    time 32/1
    C#4/1 C4/2. Cb4/4.. C##4/8 Cbb4/16 C###4/32 Cbbb4/64.. D#4/3~ D#4/6 r/12 r/24 r/48
    [C] [Cm] [C7] [Cm7] [Cmaj7] [Cm7b5] [Cdim7] [C°7] [Cø7] [CM7] [Cmin] [Cdim] [C###/Cbbb] r/64
    """
  with_tool(() => { expect compare_with_model(input, "--up P1") == 0 })
}

// Ways to fill a quarter, in which x is the note.
table Rhythm | pattern: Str {
  plain      | "x/4"
  dotted     | "x/8. x/16"
  triplet    | "x/12~ x/12 x/12"
  broken     | "x/16 r/8 x/16"
}

type Lead = chord(NoteName) | no_chord | major | minor
data Beat { leads: List<Lead>, note: NoteName, rhythm: Rhythm, is_tied: Bool }
type Beats = List<Beat> where 1 <= it.size <= 3
type DrawnBars = List<Beats> where 1 <= it.size <= 5

fn Lead.written(self) -> Text {
  match self {
    :chord(name) => "[{name.letter.text}m7/{name}] "
    :no_chord => "[N.C.] "
    :major => "\nkey D\n"
    :minor => "\nkey Gm\n"
  }
}

// A tune, and a guitar that has a chord for each bar. Their times differ, but are equally long.
fn arrangement(bars: DrawnBars, has_short_ends: Bool) -> Text {
  var tune = "part Tacet\npart Viola\nclef alto\nrange C4 A4\nkey Dm\n", held: NoteName? = none
  var guitar = "part Guitar\nkey Dm\n", time = 0
  for at, beats in bars {
    is_short = has_short_ends and (at == 0 or at == bars.size - 1)
    wanted = if is_short { 4 } else { beats.size }
    if replace(edit time, wanted) != wanted {
      tune.add("time {time}/4\n")
      guitar.add("time {2 * time}/8\n")
    }

    for index, beat in beats {
      note = held else beat.note
      is_last = at == bars.size - 1 and index == beats.size - 1
      held = if beat.is_tied and not is_last { note } else { none }
      for lead in beat.leads { tune.add(lead.written()) }
      tune.add(beat.rhythm.pattern.replace("x", "{note}4") + if held is none { " " } else { "~ " })
    }

    tune.add("|\n")
    guitar.add("[Dm] [A7] {if is_short { "r/4 ".repeat(beats.size) } else { "" }}|\n")
  }

  tune + guitar
}

test "a well-counted arrangement is exported as the model has it" (
  bars: DrawnBars,
  has_short_ends: Bool,
) with scenarios {
  options = sim.one_of(["--up P1", "--up m3", "--down M3", "--to C#m", "--to G#m --accept Ab"])
  with_tool(() => {
    expect compare_with_model(arrangement(bars, has_short_ends), options) == 0
  })
}

test "one with slips is refused just where the model refuses it" (
  bars: DrawnBars,
  has_short_ends: Bool,
) with scenarios {
  slips = [
    " ", "r/8 |", "r/7 |", "[C] |", "| [G7] |", "| r/4 |", "| |", "\nkey D#\n|", "|\ntime 2/4\n",
  ]
  var input = arrangement(bars, has_short_ends)
  for _ in 0..2 {
    pieces = input.split('|').map(piece => copy piece)
    at = 1 + Sim.below(pieces.size - 1)
    input = pieces[..at].join("|") + sim.one_of(slips) + pieces[at..].join("|")
  }

  options = sim.one_of(["--up P1", "--up m3", "--up AA1", "--down M30"])
  with_tool(() => { _ = compare_with_model(input, options) })
}
