// What `compare` reports.
import server/scenarios { CommandResult, run_command, write_file }
import /src/tool { bass_warning, duet, with_tool }

test "compare reports each part's sound, accidentals, range and appearance" with scenarios {
  stdout = """
    Violin
      sound: the same, in 6 notes
      accidentals: 2 old, 1 new, 1 saved
      range: G3 to E7, with 1 note outside
        bar 1: F3 is below the range G3 to E7
      appearance: differs in 2 of 3 bars
        bar 1 old: (A#m 7♯) ♮F3/4 C4/4~
        bar 1 new: (Bbm 5♭) F3/4 D4/4~
        bar 2 old: C4/8 C4/8 ♮A3/4
        bar 2 new: D4/8 D4/8 ♮A3/4

    Bass
      sound: the same, in 2 notes
      accidentals: 1 old, 1 new, 0 saved
      range: none given
      appearance: differs in 1 of 2 bars
        bar 1 old: (A#m 7♯) [A#m] A1/2
        bar 1 new: (Bbm 5♭) [Bbm] B1/2

    Accidentals in all parts: 3 old, 2 new, 1 saved

    """
  stderr = "transposer: Violin, bar 1: F3 is below the range G3 to E7\n" + bass_warning
  with_tool(() => {
    expect run_command("compare duet --to Bbm") == CommandResult { stdout, stderr }
  })
}

test "compare lists each of a part's flags, and no bars of a part that looks the same"
    with scenarios {
  duo = "part Voice\nrange A3 E5\nkey Dm\nA3/4 Bb3/4 | C#4/2 |\n"
    + "part Bass\nkey Dm\n[Gm] G2/2 | [A7] A2/2 |\n"
  stdout = """
    Voice
      sound: the same, in 3 notes
      accidentals: 2 old, 1 new, 1 saved
      range: A3 to E5, with 2 notes outside
        bar 1: G3 is below the range A3 to E5
        bar 1: Ab3 is below the range A3 to E5
      appearance: differs in 1 of 2 bars
        bar 1 old: (Cm 3♭) G3/4 ♯G3/4
        bar 1 new: (Cm 3♭) G3/4 A3/4

    Bass
      sound: the same, in 2 notes
      accidentals: 0 old, 0 new, 0 saved
      range: none given
      appearance: differs in 0 of 2 bars

    Accidentals in all parts: 2 old, 1 new, 1 saved

    """
  stderr = "transposer: Voice, bar 1: G3 is below the range A3 to E5\n"
    + "transposer: Voice, bar 1: Ab3 is below the range A3 to E5\n"
    + bass_warning
  with_tool(() => {
    write_file("scores/duo.notes", duo)
    expect run_command("compare scores/duo.notes --down M2") == CommandResult { stdout, stderr }
  })
}

test "compare says so when the right spelling takes more accidentals" with scenarios {
  with_tool(() => {
    outcome = run_command("compare - --to F#m", input: "part A\nkey Am\nG#4/2 Cb5/2")
    expect outcome.stdout.ends_with("Accidentals in all parts: 1 old, 2 new, 1 more\n")
  })
}

test "each side of compare goes by its own signatures, once transposed" with scenarios {
  input = "part Voice\nkey Am\nBb4/4\nkey C\nBb4/8 A4/8 |\n"
  old_bar = "(G#m 5♯) ♮A4/4 (B 5♯) A4/8 G4/8"
  (options, new_bar) = each(
    ("--to Abm", "(Abm 7♭) ♭♭B4/4 (Cb 7♭) B4/8 A4/8"),
    ("--to Abm --accept G#m", "(G#m 5♯) ♮A4/4 (Cb 7♭) ♭♭B4/8 A4/8"),
  )
  with_tool(() => {
    expect run_command("compare - {options}", input: input).stdout
      .contains("bar 1 old: {old_bar}\n    bar 1 new: {new_bar}\n")
  })
}

test "a closing key is shown at the end of the last bar" with scenarios {
  input = "part Voice\nrange A3 E5\nkey Dm\nD4/2 |\nkey D\n"
  stdout = """
    Voice
      sound: the same, in 1 note
      accidentals: 0 old, 0 new, 0 saved
      range: A3 to E5, with 0 notes outside
      appearance: differs in 1 of 1 bar
        bar 1 old: (D#m 6♯) D4/2 (Eb 3♭)
        bar 1 new: (Ebm 6♭) E4/2 (Eb 3♭)

    Accidentals in all parts: 0 old, 0 new, 0 saved

    """
  with_tool(() => {
    expect run_command("compare - --up m2", input: input) == CommandResult { stdout }
    expect run_command("page - --up m2", input: input)
      == CommandResult { stdout: "Voice\n  bar 1: (Ebm 6♭) E4/2 (Eb 3♭)\n" }
  })
}
