// These tests run `export`. The files in golden/ are the arranger's own examples of its layout.
import server/scenarios { CommandResult, run_command }
import ./main

const duet_xml: Str = embed "golden/duet.musicxml"
const viola_xml: Str = embed "golden/viola.musicxml"
const guitar_xml: Str = embed "golden/guitar.musicxml"

fn with_tool(scene: fn()) { scenarios.run(main.main, autostart: false, scene) }

test "two parts with a pickup, and the warnings that shift gives" with scenarios {
  input = """
    part Voice
    range C4 E5
    key Dm
    time 2/4
    A4/8 | Bb4/8. A4/16 G#4/4~ | G#4/8 G#4/8 C#4/4 |
    key D
    D4/4. |

    part Cello & Bass <low>
    clef bass
    range E2 G4
    time 2/4
    key Dm
    r/8 | [Bb7] Bb2/2 | [Em7b5/G] G2/4 [A7b9/C#] C#3/4 |
    key D
    [D] D3/4 r/8 |

    """
  stderr = "transposer: Voice, bar 3: B3 is below the range C4 to E5\n"
  with_tool(() => {
    expect run_command("export - --to Cm", input: input)
      == CommandResult { stdout: duet_xml, stderr }
  })
}

test "triplets, dots, ties and changes of key and time" with scenarios {
  input = """
    part Viola
    range C3 E6
    clef alto
    key Dm
    time 2/4
    A3/12 G#3/12 r/12 A3/4~ |
    time 3/4
    key D
    A3/4~ A3/8.. Bb3/32
    key Gm
    F#4/4
    key Dm
    | D4/2. |
    key A

    """

  // The last key isn't written, but it gets the warning that shift would give.
  stderr = "transposer: G# has 8 sharps, and Ab has 4 flats. To use it, add --accept Ab\n"
  with_tool(() => {
    expect run_command("export - --to C#m --accept Db", input: input)
      == CommandResult { stdout: viola_xml, stderr }
  })
}

test "bars of chord symbols, and a part with no music" with scenarios {
  input = """
    part Flute
    key Dm

    part Guitar
    key Dm
    time 4/4
    [Dm] [Gm7/Bb] | [Bbmaj7] [C#°7] r/4 [N.C.] r/2. | [Dm(maj7)] |

    """
  with_tool(() => {
    expect run_command("export - --up m3", input: input) == CommandResult { stdout: guitar_xml }
  })
}

test "a refused export exits with 1, says why and writes nothing" with scenarios {
  (options, input, message) = each(
    (
      "--up M2",
      "part Violin\nrange G3 E7\nkey Dm\ntime 2/4\nA4/8 | D4/2 | F4/8. E4/16 D4/8 | D4/2. |\n",
      "Violin, bar 3: it's 1/8 shorter than its time, 2/4",
    ),
    (
      "--up M2",
      "part Voice\nrange A3 E5\nkey Dm\ntime 2/4\nA4/8 | D4/2 |\npart Guitar\nkey Dm\ntime 2/4\n[A7] | [Dm] |\n",
      "Guitar, bar 1: it's 3/8 longer than in Voice",
    ),
    (
      "--to G#m",
      "part Voice\nrange A3 E5\nkey Am\ntime 2/4\nE4/2 |\nkey A\nA4/2 |\n",
      "Voice, bar 2: G# has more than seven signs. To mend it, add --accept Ab",
    ),
    (
      "--up A1",
      "part Bandoneón \"I\"\nkey C\ntime 2/4\nF###4/2",
      "Bandoneón \"I\", bar 1: F####4/2 needs more than a triple sharp or flat",
    ),
    ("--up M2", "part Voice\nkey Am\ntime 2/4\n", "there's no music to export"),
  )
  with_tool(() => {
    expect run_command("export - {options}", input: input)
      == CommandResult { exit_code: 1, stderr: "transposer: {message}\n" }
  })
}

test "no name makes the XML ill-formed" with scenarios {
  input = "part Viola  d'amore \"1\" ]]> &lt; \u{0}\u{1b}\u{fffe}\u{ffff}𝄞\nkey C\ntime 2/4\nr/2"
  name = "Viola d'amore \"1\" ]]&gt; &amp;lt; {"\u{fffd}".repeat(4)}𝄞"
  with_tool(() => {
    expect run_command("export - --up P1", input: input).stdout
      .contains("<part-name>{name}</part-name>")
  })
}
