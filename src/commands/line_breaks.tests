// Every kind of line break ends a line, and counts in a message's line number.
import sim
import server/scenarios { CommandResult, run_command }
import /src/helpers { Step, note_list }
import /src/tool { with_tool }

table LineEnding      | text: Str {
  lf                  | "\n"
  cr                  | "\r"
  cr_lf               | "\r\n"
  vertical_tab        | "\u{b}"
  form_feed           | "\u{c}"
  next_line           | "\u{85}"
  line_separator      | "\u{2028}"
  paragraph_separator | "\u{2029}"
}

// Gives the lines these endings in turn. The space keeps a CR apart from an empty line's LF.
fn with_endings(text: Str, endings: [LineEnding]) -> Text {
  var changed = ""
  for at, line in text.lines() { changed.add(" {line}{endings[at % endings.size].text}") }
  changed
}

test "a word processor's line break ends a comment, and is written back" with scenarios {
  input = "part Voice\u{2029}range A3 E5\u{85}key Dm\n"
    + "D4/4 | % verse\u{2028}F4/4 A4/4 | % again\u{b}Bb4/2 | % end\u{c}D4/2 |\n"
  stdout = "part Voice\u{2029}range A3 E5\u{85}key Cm\n"
    + "C4/4 | % verse\u{2028}Eb4/4 G4/4 | % again\u{b}Ab4/2 | % end\u{c}C4/2 |\n"
  with_tool(() => {
    expect run_command("shift - --down M2", input: input) == CommandResult { stdout }
  })
}

test "a word processor's line break counts in a message's line number" with scenarios {
  input = "part Voice\r\nrange A3 E5\u{2028}key Dm\u{b}D4/4 | % verse\u{2028}H4/4 |\n"
  stderr = "transposer: line 5: 'H4/4' isn't a note, a rest, a chord symbol or a barline\n"
  with_tool(() => {
    expect run_command("shift - --up m3", input: input) == CommandResult { exit_code: 1, stderr }
  })
}

test "text that isn't UTF-8 is found in an old Mac's file, whose lines end with CR" with scenarios {
  input = concat(["part Violin\rkey C\rC4/1\rpart Bandone", [0x97], "n\r"])
  with_tool(() => {
    expect run_command("shift - --up M2", input: input)
      == CommandResult { exit_code: 1, stderr: "transposer: line 4: the text isn't UTF-8\n" }
  })
}

test "a mistake is reported on its own line, however the lines end" (
  endings: List<LineEnding>,
  last: LineEnding,
) with scenarios {
  above = "part A\nkey C\n" + endings.map(ending => "C4/1 | % más{ending.text}").join("")
  mistake = each(concat(["H4/1"]), concat(["C4/1~ r/1"]), concat(["% m", [0xe1], "s"]))
  with_tool(() => {
    outcome = run_command("shift - --up M2", input: concat([above, mistake, last.text, "r/1"]))
    expect outcome.exit_code == 1
    expect outcome.stderr.starts_with("transposer: line {endings.size + 3}: ")
  })
}

test "the kind of line break changes nothing but the breaks that shift writes" (
  steps: List<Step>,
  first: LineEnding,
  others: List<LineEnding>,
) with scenarios {
  endings = [first] + others

  // The last note needs a triple sharp, whose warning gives its line.
  input = note_list(steps) + "% coda\nD##4/1\n"
  command = sim.one_of(["shift", "page", "compare"])
  with_tool(() => {
    plain = run_command("{command} - --up M3", input: input)
    expect plain.exit_code == 0 and plain.stderr.contains("F###4/1 needs more")

    stdout = if command == "shift" { with_endings(plain.stdout, endings) } else { plain.stdout }
    expect run_command("{command} - --up M3", input: with_endings(input, endings))
      == CommandResult { stdout, stderr: plain.stderr }
  })
}
