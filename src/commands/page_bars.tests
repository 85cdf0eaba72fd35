// What `page --bars` shows, and when the option is refused.
import server/scenarios { CommandResult, run_command }
import /src/tool { duet, with_tool }

const with_pickup = """
  part Voice
  range C4 E5
  key Dm
  time 2/4
  C#4/8 | D4/4 F4/4 | G#4/8 A4/8 Bb4/4~ | Bb4/8 G#4/8 A4/4~ | A4/2 |

  part Bass
  clef bass
  range E2 G4
  key Dm
  time 2/4
  r/8 | [Dm] D3/2 | [Bb7] Bb2/2 | [A7] A2/4 C#3/4 | [Dm] D3/2 |

  """

const with_refrain = """
  part Voice
  range A3 E5
  key Dm
  A4/2 | D4/2 |
  time 4/4
  key D
  F#4/2 Bb4/2 | A4/2 F4/2 | D4/1 |

  """

const uneven_trio = """
  part Voice
  range A3 E5
  key Am
  E4/2 | A4/2 | G#4/2 | A4/2 |
  part Flute
  range C4 C7
  key Am
  E5/2 | C5/2 |
  part Guitar
  key Am
  [Am] | [Dm] | [E7] [N.C.] |

  """

test "--bars shows a passage of each part, and warns about the whole file" with scenarios {
  stdout = """
    Voice
      bar 3: (Cm 3♭) ♯F4/8 G4/8 A4/4~
      bar 4: A4/8 ♯F4/8 G4/4~

    Bass
      bar 3: (Cm 3♭) [Ab7] A2/2
      bar 4: [G7] G2/4 ♮B2/4

    """
  stderr = "transposer: Voice, bar 1: B3 is below the range C4 to E5\n"
  with_tool(() => {
    expect run_command("page - --to Cm --bars 3-4", input: with_pickup)
      == CommandResult { stdout, stderr }
  })
}

test "the last --bars counts, and --to goes by the file's first key" with scenarios {
  with_tool(() => {
    expect run_command("page - --to Em --bars {each("1-2", "0")} --bars 3", input: with_refrain)
      == CommandResult { stdout: "Voice\n  bar 3: (E 4♯) G4/2 ♮C5/2\n" }
  })
}

test "a passage opens with an accepted key" with scenarios {
  with_tool(() => {
    expect run_command("page - --to C#m --accept Db --bars 4-5", input: with_refrain)
      == CommandResult { stdout: "Voice\n  bar 4: (Db 5♭) A4/2 ♭F4/2\n  bar 5: D4/1\n" }
  })
}

test "each part's passage opens with its own key" with scenarios {
  input = """
    part Violin
    range G3 E7
    key Dm
    D4/2 | A4/2
    key D
    | F#4/4 F4/4 | D4/2 |
    part Viola
    range C3 E6
    key Dm
    F3/2 | E3/2 | F3/4
    key D
    F#3/4 | D3/2 |

    """
  stdout = """
    Violin
      bar 3: (F 1♭) A4/4 ♭A4/4

    Viola
      bar 3: (Fm 4♭) A3/4 (F 1♭) A3/4

    """
  with_tool(() => {
    expect run_command("page - --up m3 --bars 3-3", input: input) == CommandResult { stdout }
  })
}

test "a part that ends sooner shows the bars that it has, or just its name" with scenarios {
  last = each("99", "9".repeat(30))
  stdout = """
    Voice
      bar 3: (Gm 2♭) ♯F4/2
      bar 4: G4/2

    Flute

    Guitar
      bar 3: (Gm 2♭) [D7] [N.C.]

    """
  with_tool(() => {
    expect run_command("page - --down M2 --bars 3-{last}", input: uneven_trio)
      == CommandResult { stdout }
  })
}

test "a first bar that no part has is refused, with the music's length" with scenarios {
  (input, bars, length) = each(
    (uneven_trio, "5-8", "4 bars"),
    (uneven_trio, "9".repeat(30), "4 bars"),
    (duet, "4", "3 bars"),
    ("part Tacet\nkey C", "2", "1 bar"),
    ("part Tacet\ntime 2/4", "1", "0 bars"),
  )
  stderr = "transposer: --bars starts after the end: the longest part has {length}\n"
  with_tool(() => {
    expect run_command("page - --down M2 --bars {bars}", input: input)
      == CommandResult { exit_code: 2, stderr }
  })
}

test "--bars is refused unless it names a passage, and the command is page" with scenarios {
  (arguments, input, message) = each(
    ("page - --up M2 --bars 4-2", with_refrain, "--bars must be a bar from 1 up"),
    ("page - --up M2 --bars 3 --bars 0", with_refrain, "--bars must be a bar from 1 up"),
    ("export - --to Cm --bars 2-3", with_pickup, "unknown option --bars"),
    ("shift - --to Cm --bars 2-3", with_pickup, "unknown option --bars"),
    ("compare - --to Cm --bars 2-3", with_pickup, "unknown option --bars"),
  )
  with_tool(() => {
    outcome = run_command(arguments, input: input)
    expect outcome.exit_code == 2 and outcome.stdout == "" and outcome.stderr.contains(message)
  })
}

test "a mistake outside the passage is still reported" with scenarios {
  stderr = "transposer: line 4: G#4 is tied to Ab4, so spell them alike\n"
  input = "part Voice\nkey C\nC4/1 |\nG#4/2~ Ab4/2"
  with_tool(() => {
    expect run_command("page - --up M2 --bars {each(1, 9)}", input: input)
      == CommandResult { exit_code: 1, stderr }
  })
}
