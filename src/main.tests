// These tests run the real main, and the real Python, on a simulated machine.
import sim
import server/scenarios { CommandResult, run_command }
import ./export_model
import ./helpers { NoteName, Step, note_list }
import ./legacy { Legacy }
import ./tool { bass_warning, duet, with_tool }

test "a wrong command line exits with 2" with scenarios {
  (arguments, message) = each(
    ("shift duet", "give just one of"),
    ("shift duet --up M2 --down M2", "give just one of"),
    ("shift duet --up P3", `"P3" isn't an interval`),
    ("shift duet --up M2 --accept H", "must be a key"),
    ("shift missing --up M2", "no such file"),
  )
  with_tool(() => {
    outcome = run_command(arguments)
    expect outcome.exit_code == 2 and outcome.stdout == "" and outcome.stderr.contains(message)
  })
}

test "when the two transpositions sound different, it exits with 3 and prints no music"
    with scenarios {
  command = each("shift", "page", "compare", "export")

  // Only the last note is wrong. If all were well, this interval would also raise a range flag.
  old_text = "{Legacy.transpose(duet, -3)}"
  Legacy.transpose.answer_next(Legacy.read_score(old_text.replace("A#1/4", "A1/4")))
  with_tool(() => {
    expect run_command("{command} duet --down m3") == CommandResult {
      exit_code: 3,
      stderr: "transposer: the old and new transpositions sound different, which is a bug\n",
    }
  })
}

test "a simpler key is offered until it's accepted" with scenarios {
  input = "part A\nrange C4 C5\nkey E\nD#4/1"
  with_tool(() => {
    expect run_command("shift - --up M3", input: input) == CommandResult {
      stdout: "part A\nrange C4 C5\nkey G#\nF##4/1",
      stderr: "transposer: G# has 8 sharps, and Ab has 4 flats. To use it, add --accept Ab\n",
    }

    expect run_command("shift - --up M3 --accept Ab", input: input)
      == CommandResult { stdout: "part A\nrange C4 C5\nkey Ab\nG4/1" }
  })
}

test "an unused key and a triple sharp are only warnings" with scenarios {
  with_tool(() => {
    outcome =
      run_command("shift - --up M3 --accept Db", input: "part A\nrange C4 C5\nkey C\nD##4/1")
    expect outcome.exit_code == 0 and outcome.stdout == "part A\nrange C4 C5\nkey E\nF###4/1"
    expect outcome.stderr.lines() == [
      "transposer: Db isn't a simpler equivalent of any key here",
      "transposer: line 4: F###4/1 needs more than a double sharp or flat",
    ]
  })
}

test "a note that the transposition takes out of range is flagged" with scenarios {
  with_tool(() => {
    expect run_command("shift duet --down M2").stderr == bass_warning

    outcome = run_command("{each("shift", "page")} duet --down m3")
    expect outcome.exit_code == 0 and outcome.stdout.contains("[Bm] B1/2")
    expect outcome.stderr
      == "transposer: Violin, bar 1: F#3 is below the range G3 to E7\n" + bass_warning
  })
}

test "each part is flagged by its own range" with scenarios {
  input = "part Voice\nrange A3 E5\nkey C\nC3/2 | E5/2\npart Bass\nrange E2 G4\nkey C\nC3/2 G4/2"
  with_tool(() => {
    expect run_command("shift - --up m2", input: input).stderr.lines() == [
      "transposer: Voice, bar 1: Db3 is below the range A3 to E5",
      "transposer: Voice, bar 2: F5 is above the range A3 to E5",
      "transposer: Bass, bar 1: Ab4 is above the range E2 to G4",
    ]
  })
}

test "a range on the part's line is only a name, so the part gets a warning" with scenarios {
  input = "part Violin range G3 E7\nkey Dm\nA3/4 G3/4 |\n"
  with_tool(() => {
    expect run_command("shift - --down M2", input: input) == CommandResult {
      stdout: "part Violin range G3 E7\nkey Cm\nG3/4 F3/4 |\n",
      stderr: "transposer: Violin range G3 E7 has no range, so its notes aren't checked\n",
    }
  })
}

test "each part with no music, or with notes and no range, is warned of once, after the rest"
    with scenarios {
  input = """
    part Viola
    key C
    C4/2 D4/2 |
    part Guitar
    key C
    [C] r/1 |
    part Tacet
    part Flute
    range C4 C7
    key C
    time 2/4
    | |
    part Resting
    key C
    r/1
    part Muted
    key C
    [N.C.]
    part Bass\u{1b}
    key C
    r/2 C2/2 |
    part Voice
    range A3 E5
    key E
    E5/1
    """
  with_tool(() => {
    outcome = run_command("{each("shift", "page", "compare")} - --up M3", input: input)
    expect outcome.exit_code == 0
    expect outcome.stderr.lines() == [
      "transposer: G# has 8 sharps, and Ab has 4 flats. To use it, add --accept Ab",
      "transposer: Voice, bar 1: G#5 is above the range A3 to E5",
      "transposer: Viola has no range, so its notes aren't checked",
      "transposer: Tacet has no music",
      "transposer: Flute has no music",
      "transposer: Bass\u{fffd} has no range, so its notes aren't checked",
    ]
  })
}

fn uncommented(text: Str) -> Text { text.replace("%time", "time").replace("%clef", "clef") }

test "shift, page and compare treat times and clefs as comments, but for page's count" (
  steps: List<Step>,
) with scenarios {
  with_comments = "part Tacet\n%time 6/8\npart Flute\n%time 2/2\n%clef alto\nkey Dm\n"
    + note_list(steps).replace("|\n", "|\n%time  3/4 % waltz\n")
  command = sim.one_of(["shift", "page", "compare"])
  with_tool(() => {
    plain = run_command("{command} - --to F#m", input: with_comments)
    input = uncommented(with_comments)
    miscounts = if command == "page" { export_model.miscount_warnings(input) } else { "" }
    expect run_command("{command} - --to F#m", input: input)
      == CommandResult { stdout: uncommented(plain.stdout), stderr: miscounts + plain.stderr }
  })
}

test "page warns of a missed barline, even outside the passage" with scenarios {
  input = "part Voice\nrange A3 E5\nkey C\ntime 2/4\nC4/2 D4/2 | E4/2 |\n"
    + "part Violin\nrange G3 E7\nkey C\ntime 2/4\nC4/2 | D4/2 | E4/2 |\n"
  with_tool(() => {
    expect run_command("page - --up M2 --bars 2", input: input) == CommandResult {
      stdout: "Voice\n  bar 2: (D 2♯) F4/2\n\nViolin\n  bar 2: (D 2♯) E4/2\n",
      stderr: "transposer: Voice, bar 1: it's 1/2 longer than its time, 2/4\n",
    }
  })
}

test "page passes over the bars that it can't count, and stops at a part's first miscount"
    with scenarios {
  input = "part Violin\nrange G3 E7\nkey Dm\ntime 2/4\nA4/8 | D4/5 | [A7] |\n"
    + "time 3/4\nF4/4 E4/4 D4/8 | D4/1 | D4/4 |\n"
  stdout = """
    Violin
      bar 1: (Cm 3♭) G4/8
      bar 2: C4/5
      bar 3: [G7]
      bar 4: E4/4 D4/4 C4/8
      bar 5: C4/1
      bar 6: C4/4

    """
  stderr = "transposer: Violin, bar 4: it's 1/8 shorter than its time, 3/4\n"
  with_tool(() => {
    expect run_command("page - --to Cm", input: input) == CommandResult { stdout, stderr }
  })
}

test "music on the part's line is only a name, so every command warns of the part" with scenarios {
  voice = "part Voice\nrange A3 E5\nkey C\ntime 2/4\nC4/2 |\n"
  bass = "part Bass key C C3/2 |\n"
  stderr = "transposer: Bass key C C3/2 | has no music\n"
  with_tool(() => {
    expect run_command("shift - --up M2", input: voice + bass) == CommandResult {
      stdout: "part Voice\nrange A3 E5\nkey D\ntime 2/4\nD4/2 |\n" + bass,
      stderr,
    }

    for command in ["page -", "page - --bars 1", "compare -", "export -"] {
      outcome = run_command("{command} --up M2", input: voice + bass)
      expect outcome.exit_code == 0 and outcome.stderr == stderr
    }
  })
}
