import server/scenarios { CommandResult, run_command }
import ./helpers { Letters, Semitones, Step, key_of, note_list }
import ./intervals { Interval }
import ./legacy { Legacy }
import ./tool { with_tool }
import ./transposition { transpose }

test "a key is offered once for all parts" {
  expect about(Legacy.read_score("part A\nkey Abm\nr/1\npart B\nkey Abm\nkey Gb\nr/1"), [])
    == ["Abm has 7 flats, and G#m has 5 sharps. To use it, add --accept G#m"]
}

test "accepting the keys that are offered leaves none with more than six signs" (
  steps: List<Step>,
  letters: Letters,
  semitones: Semitones,
) {
  (original, interval) = (Legacy.read_score(note_list(steps)), Interval { letters, semitones })
  offered = about(transpose(original, interval), [])
    .filter_map(warning => warning.cut_text("add --accept ").1.map(key_of))

  used = keys_in(transpose(original, interval, offered))
  expect used.all(key => key.signature().abs() <= 6)
  expect about_simpler_keys(used).is_empty() and about_unused_keys(used, offered).is_empty()
}

test "an accepted key that wasn't used is pointed out" {
  expect about(Legacy.read_score("part A\nkey Ab\nr/1"), [key_of("Ab"), key_of("Abm")])
    == ["Abm isn't a simpler equivalent of any key here"]
}

test "triple signs are pointed out" {
  score = Legacy.read_score("part A\nkey C\nF##4/4 F###4/4\n[C/Bbbb]\nrange C4 C5")
  expect about(score, []) == [
    "line 3: F###4/4 needs more than a double sharp or flat",
    "line 4: [C/Bbbb] needs more than a double sharp or flat",
  ]
}

test "a simpler key is offered until it's accepted" with scenarios {
  input = "part A\nrange C4 C5\nkey E\nD#4/1"
  with_tool(() => {
    expect run_command("shift - --up M3", input: input) == CommandResult {
      stdout: "part A\nrange C4 C5\nkey G#\nF##4/1",
      stderr: "transposer: G# has 8 sharps, and Ab has 4 flats. To use it, add --accept Ab\n",
    }

    expect run_command("shift - --up M3 --accept Ab", input: input)
      == CommandResult { stdout: "part A\nrange C4 C5\nkey Ab\nG4/1" }
  })
}

test "a triple sharp is written out, with a warning" with scenarios {
  input = "part Violin\nrange G3 E7\nkey C\nE4/4 D##4/4 |\n"
  with_tool(() => {
    expect run_command("shift - --up M3", input: input) == CommandResult {
      stdout: "part Violin\nrange G3 E7\nkey E\nG#4/4 F###4/4 |\n",
      stderr: "transposer: line 4: F###4/4 needs more than a double sharp or flat\n",
    }
  })
}

test "an unused key and a triple sharp are only warnings" with scenarios {
  with_tool(() => {
    outcome =
      run_command("shift - --up M3 --accept Db", input: "part A\nrange C4 C5\nkey C\nD##4/1")
    expect outcome.exit_code == 0 and outcome.stdout == "part A\nrange C4 C5\nkey E\nF###4/1"
    expect outcome.stderr.lines() == [
      "transposer: Db isn't a simpler equivalent of any key here",
      "transposer: line 4: F###4/1 needs more than a double sharp or flat",
    ]
  })
}

test "a range on the part's line is only a name, so the part gets a warning" with scenarios {
  input = "part Violin range G3 E7\nkey Dm\nA3/4 G3/4 |\n"
  with_tool(() => {
    expect run_command("shift - --down M2", input: input) == CommandResult {
      stdout: "part Violin range G3 E7\nkey Cm\nG3/4 F3/4 |\n",
      stderr: "transposer: Violin range G3 E7 has no range, so its notes aren't checked\n",
    }
  })
}

test "music on the part's line is only a name, so every command warns of the part" with scenarios {
  voice = "part Voice\nrange A3 E5\nkey C\ntime 2/4\nC4/2 |\n"
  bass = "part Bass key C C3/2 |\n"
  stderr = "transposer: Bass key C C3/2 | has no music\n"
  with_tool(() => {
    expect run_command("shift - --up M2", input: voice + bass) == CommandResult {
      stdout: "part Voice\nrange A3 E5\nkey D\ntime 2/4\nD4/2 |\n" + bass,
      stderr,
    }

    for command in ["page -", "page - --bars 1", "compare -", "export -"] {
      outcome = run_command("{command} --up M2", input: voice + bass)
      expect outcome.exit_code == 0 and outcome.stderr == stderr
    }
  })
}

test "each part with no music, or with notes and no range, is warned of once, after the rest"
    with scenarios {
  input = """
    part Viola
    key C
    C4/2 D4/2 |
    part Guitar
    key C
    [C] r/1 |
    part Tacet
    part Flute
    range C4 C7
    key C
    time 2/4
    | |
    part Resting
    key C
    r/1
    part Muted
    key C
    [N.C.]
    part Bass\u{1b}
    key C
    r/2 C2/2 |
    part Voice
    range A3 E5
    key E
    E5/1
    """
  with_tool(() => {
    outcome = run_command("{each("shift", "page", "compare")} - --up M3", input: input)
    expect outcome.exit_code == 0
    expect outcome.stderr.lines() == [
      "transposer: G# has 8 sharps, and Ab has 4 flats. To use it, add --accept Ab",
      "transposer: Voice, bar 1: G#5 is above the range A3 to E5",
      "transposer: Viola has no range, so its notes aren't checked",
      "transposer: Tacet has no music",
      "transposer: Flute has no music",
      "transposer: Bass\u{fffd} has no range, so its notes aren't checked",
    ]
  })
}
