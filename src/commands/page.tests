// What `page` shows.
import server/scenarios { CommandResult, run_command }
import /src/tool { bass_warning, with_tool }

test "page shows the bars as they're printed" with scenarios {
  stdout = """
    Violin
      bar 1: (Fm 4♭) C4/4 A4/4~
      bar 2: A4/8 A4/8 ♮E4/4
      bar 3: (F 1♭) A4/2

    Bass
      bar 1: (Fm 4♭) [Fm] F2/2
      bar 2: [C7/E] ♮E2/4 r/4

    """
  with_tool(() => {
    expect run_command("page duet --to Fm") == CommandResult { stdout, stderr: bass_warning }
  })
}

test "a bar that holds only a chord symbol is a bar" with scenarios {
  input = "part Bass\nrange E2 G4\nkey Dm\n[Dm] D3/2 | [Gm] | [A7] | [Dm] E2/2 |\n"
  stdout = """
    Bass
      bar 1: (Cm 3♭) [Cm] C3/2
      bar 2: [Fm]
      bar 3: [G7]
      bar 4: [Cm] D2/2

    """
  stderr = "transposer: Bass, bar 4: D2 is below the range E2 to G4\n"
  with_tool(() => {
    expect run_command("page - --down M2", input: input) == CommandResult { stdout, stderr }
  })
}

test "no chord is shown, stands inside a tie, and makes a bar" with scenarios {
  input = "part Guitar\nrange E3 B5\nkey Dm\n"
    + "[A7] C#4/2~ | [N.C.] C#4/4 C#4/4 | [N.C.] | [Dm(maj7)] D4/2 |\n"
  stdout = """
    Guitar
      bar 1: (Cm 3♭) [G7] ♮B3/2~
      bar 2: [N.C.] B3/4 ♮B3/4
      bar 3: [N.C.]
      bar 4: [Cm(maj7)] C4/2

    """
  with_tool(() => {
    expect run_command("page - --to Cm", input: input) == CommandResult { stdout }
    expect run_command("compare - --to G#m", input: input).stdout
      .contains("bar 2 old: [N.C.] G4/4 ♮G4/4\n    bar 2 new: [N.C.] F4/4 ♯♯F4/4\n")
  })
}

test "a key that keeps the signature keeps the bar's accidentals" with scenarios {
  input = "part Voice\nrange A3 E5\nkey Am\ntime 2/4\nG#4/4\nkey C\nG4/4 | F#4/4\nkey Am\n"
    + "F#4/4~ | F#4/4\nkey Am\nF4/4 | D#4/4\nkey Em\nD4/4 |\n"
  stdout = """
    Voice
      bar 1: (Gm 2♭) ♯F4/4 (Bb 2♭) ♮F4/4
      bar 2: ♮E4/4 (Gm 2♭) E4/4~
      bar 3: E4/4 (Gm 2♭) ♭E4/4
      bar 4: ♯C4/4 (Dm 1♭) C4/4

    """
  with_tool(() => {
    expect run_command("page - --to Gm{each("", " --bars 1-4")}", input: input)
      == CommandResult { stdout }
  })
}

test "after keys in a row, the page has the sign that only the export needs" with scenarios {
  input = "part Voice\nrange C3 E5\nkey Am\nG#4/4\nkey Em\nkey C\nG4/4 |\n"
  with_tool(() => {
    expect run_command("page - --down M2", input: input)
      == CommandResult { stdout: "Voice\n  bar 1: (Gm 2♭) ♯F4/4 (Dm 1♭) (Bb 2♭) ♮F4/4\n" }
  })
}
