// Which note lists the commands read, and how they refuse the rest. legacy.tests has the reader's
// finer points.
import server/scenarios { CommandResult, run_command }
import /src/tool { duet, with_tool }

table PartName | written: Str           | printed: Str {
  plain        | "Violin I"             | "Violin I"
  spaced       | " Violin\t\u{a0}I % 2" | "Violin I"
  capitals     | "VIOLIN I"             | "VIOLIN I"
  joined       | "ViolinI"              | "ViolinI"
  with_control | "Violin\u{1} I"        | "Violin\u{fffd} I"
  with_mark    | "Violin\u{200e} I"     | "Violin\u{fffd} I"
}

test "a mistake in the note list exits with 1" with scenarios {
  with_tool(() => {
    expect run_command("shift - --up M2", input: "\npart")
      == CommandResult { exit_code: 1, stderr: "transposer: line 2: the part needs a name\n" }
    expect run_command("shift - --up M2", input: concat(["\npart Viol", [0xed], "n"]))
      == CommandResult { exit_code: 1, stderr: "transposer: line 2: the text isn't UTF-8\n" }
  })
}

test "a damaged note list is refused, or else goes up and back" (position: u16, new_byte: u8?)
    with scenarios {
  var input = copy duet.bytes
  at = Int(position) % input.size
  if new_byte is some(byte) { input[at] = byte } else { input.truncate(at) }
  with_tool(() => {
    there = run_command("shift - --up m3", input: input)
    if there.exit_code == 0 {
      expect run_command("shift - --down m3", input: there.stdout).stdout.bytes == input
    } else {
      expect there.exit_code == 1 and there.stdout == ""
    }
  })
}

test "a repeated part is refused" with scenarios {
  input = "part First Violin\nrange G3 E7\nkey Dm\nD4/4 A3/4 |\n"
    + "part Bass\nrange E2 G4\nkey Dm\nD3/2 |\n"
    + "part First   Violin % refrain\n{each("key D\n", "")}A3/4 G3/4 |\n"
  stderr = "transposer: line 9: there's already a part of that name\n"
  with_tool(() => {
    expect run_command("{each("shift", "page", "compare", "export")} - --down M2", input: input)
      == CommandResult { exit_code: 1, stderr }
  })
}

test "two parts are refused just when page would print their names alike" with scenarios {
  (first, second) = (each(PartName.all), each(PartName.all))
  input = "part {first.written}\npart Bass\npart {second.written}\n"
  stderr = "transposer: line 3: there's already a part of that name\n"
  with_tool(() => {
    outcome = run_command("page - --up M2", input: input)
    if first.printed == second.printed {
      expect outcome == CommandResult { exit_code: 1, stderr }
    } else {
      names = [first.printed, "Bass", second.printed]
      expect outcome == CommandResult {
        stdout: "{first.printed}\n\nBass\n\n{second.printed}\n",
        stderr: names.map(name => "transposer: {name} has no music\n").join(""),
      }
    }
  })
}

test "a tie between two spellings is refused, even across a key change" with scenarios {
  input = "part Violin\nrange G3 E7\nkey E\nG#4/2~ |\nkey Ab\nAb4/2 |\n"
  stderr = "transposer: line 6: G#4 is tied to Ab4, so spell them alike\n"
  with_tool(() => {
    expect run_command("page - --up M2", input: input) == CommandResult { exit_code: 1, stderr }
  })
}

test "a time inside a bar is refused with its line" with scenarios {
  input = "part Voice\nrange A3 E5\nkey Dm\ntime 2/4\nD4/4\ntime 3/4\nF4/4 |\n"
  stderr = "transposer: line 6: a time has to come before the part's music or after a barline\n"
  with_tool(() => {
    expect run_command("page - --up M2", input: input) == CommandResult { exit_code: 1, stderr }
  })
}

test "a chord chart's repeat sign is refused with its line" with scenarios {
  input = "part Guitar\nkey Dm\ntime 2/4\n[Dm] | % | [A7] | [Dm] |\n"
  stderr = "transposer: line 4: % starts a comment and doesn't repeat a bar, so write the bar out\n"
  with_tool(() => {
    expect run_command("{each("shift", "page", "compare", "export")} - --to Cm", input: input)
      == CommandResult { exit_code: 1, stderr }
  })
}

test "a chord symbol with a misplaced sign is refused with its line" with scenarios {
  word = each("[Bmb]", "[Fm#]", "[Fm#/A]")
  input = "part Guitar\nkey A\n[A] | [E7b9] |\n{word} |\n"
  stderr = "transposer: line 4: '{word}' isn't a note, a rest, a chord symbol or a barline\n"
  with_tool(() => {
    expect run_command("shift - --up m2", input: input) == CommandResult { exit_code: 1, stderr }
  })
}

test "other comments, and signs beside a digit, are still read" with scenarios {
  input = "part Guitar\nkey Dm\n%% | [Gm] | [A7] |\n[Dm] | [Dm] | % was: [Dm] | % |\n"
    + "[Em7(5b)] [A7b9/C#] | [Bmb7] [A7(#9)] | %\n"
  stdout = "part Guitar\nkey Cm\n%% | [Gm] | [A7] |\n[Cm] | [Cm] | % was: [Dm] | % |\n"
    + "[Dm7(5b)] [G7b9/B] | [Amb7] [G7(#9)] | %\n"
  with_tool(() => {
    expect run_command("shift - --to Cm", input: input) == CommandResult { stdout }
  })
}
