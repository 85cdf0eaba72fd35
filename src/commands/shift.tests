// What `shift` writes, and that it can go back again.
import sim
import server/scenarios { CommandResult, run_command }
import /src/helpers { NoteName, Step, note_list }
import /src/tool { bass_warning, duet, with_tool }

test "shift writes every part in the new key, and back again" with scenarios {
  stdout = """
    part Violin
    range G3 E7
    key Fm
    C4/4 Ab4/4~ | Ab4/8 Ab4/8 E4/4 |
    key F
    A4/2 |
    part Bass
    key Fm
    [Fm] F2/2 | [C7/E] E2/4 r/4 |

    """
  with_tool(() => {
    expect run_command("shift duet --up m3") == CommandResult { stdout, stderr: bass_warning }
    expect run_command("shift duet --to Fm") == CommandResult { stdout, stderr: bass_warning }
    expect run_command("shift - --down m3", input: stdout)
      == CommandResult { stdout: duet, stderr: bass_warning }
  })
}

test "shift goes by a named interval either way, and back" (steps: List<Step>, goes_up: Bool)
    with scenarios {
  input = note_list(steps)
  interval = sim.one_of(["P1", "A1", "d2", "m2", "A2", "M3", "A4", "d5", "M7", "m10"])
  (away, back) = if goes_up { ("--up", "--down") } else { ("--down", "--up") }
  with_tool(() => {
    there = run_command("shift - {away} {interval}", input: input)
    expect there.exit_code == 0
    expect run_command("shift - {back} {interval}", input: there.stdout).stdout == input
  })
}

test "--to opens the score in that key, and --to the old key restores the file" (
  home: NoteName,
  target: NoteName,
  is_minor: Bool,
  steps: List<Step>,
) with scenarios {
  mode = if is_minor { "m" } else { "" }
  input = "part Tacet\npart Voice\nkey {home}{mode}\nC4/1\n{note_list(steps)}"
  with_tool(() => {
    there = run_command("shift - --to {target}{mode}", input: input)
    expect there.stdout.starts_with("part Tacet\npart Voice\nkey {target}{mode}\n")
    expect run_command("shift - --to {home}{mode}", input: there.stdout).stdout == input
  })
}

test "--to goes the nearer way, however far apart the keys' spellings are" with scenarios {
  input = "part Voice\nrange A3 E5\nkey Ebm\nBb4/1"
  with_tool(() => {
    expect run_command("shift - {each("--to Bbm", "--to A#m --accept Bbm")}", input: input)
      == CommandResult { stdout: "part Voice\nrange A3 E5\nkey Bbm\nF4/1" }
  })
}

test "--to takes C down to Gb, which doesn't give way to F#" with scenarios {
  input = "part Voice\nrange C3 E5\nkey C\n[C] C4/4 [G7/B] B3/4 |\n"
  with_tool(() => {
    expect run_command("shift - --to Gb --accept F#", input: input) == CommandResult {
      stdout: "part Voice\nrange C3 E5\nkey Gb\n[Gb] Gb3/4 [Db7/F] F3/4 |\n",
      stderr: "transposer: F# isn't a simpler equivalent of any key here\n",
    }
  })
}

test "a note that's tied into an accepted key keeps its spelling" with scenarios {
  input = "part Voice\nrange C3 E5\nkey Dm\nA4/2~ |\nkey D\n[D] A4/4 A4/4 |\n"
  stdout = "part Voice\nrange C3 E5\nkey C#m\nG#4/2~ |\nkey Db\n[Db] G#4/4 Ab4/4 |\n"
  with_tool(() => {
    expect run_command("shift - --to C#m --accept Db", input: input) == CommandResult { stdout }
  })
}

test "shift leaves no chord as it is" with scenarios {
  input = "part Guitar\nkey Dm\n[Dm] | [C#°7] [N.C.] | [A7/E] |\n"
  with_tool(() => {
    expect run_command("shift - --up m3", input: input)
      == CommandResult { stdout: "part Guitar\nkey Fm\n[Fm] | [E°7] [N.C.] | [C7/G] |\n" }
  })
}

test "shift writes times and clefs back as they were" with scenarios {
  heading = "part Bass\ntime  2/4 % milonga\nclef bass\nrange E2 G4\n"
  input = heading + "key Dm\nD3/8. A2/16 |\ntime 4/4\nBb2/5 |\n"
  stdout = heading + "key Em\nE3/8. B2/16 |\ntime 4/4\nC3/5 |\n"
  with_tool(() => {
    expect run_command("shift - --up M2", input: input) == CommandResult { stdout }
  })
}

test "shift refuses to take a note below C-1" with scenarios {
  stderr = "transposer: line 4: C-1 wouldn't stay between C-1 and G9\n"
  with_tool(() => {
    expect run_command("shift - --down m2", input: "part Bass\nkey C\nC0/2 |\nC-1/2 |\n")
      == CommandResult { exit_code: 1, stderr }
  })
}
