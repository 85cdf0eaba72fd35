// What the commands have in common. The tests of what each one reads and prints are in commands/.
import sim
import server/scenarios { CommandResult, run_command }
import ./helpers { Step, note_list }
import ./legacy { Legacy }
import ./plain_model
import ./tool { duet, with_tool }

test "a wrong command line exits with 2" with scenarios {
  (arguments, message) = each(
    ("shift duet", "give just one of"),
    ("shift duet --up M2 --down M2", "give just one of"),
    ("shift duet --up P3", `"P3" isn't an interval`),
    ("shift duet --up M2 --accept H", "must be a key"),
    ("shift missing --up M2", "no such file"),
  )
  with_tool(() => {
    outcome = run_command(arguments)
    expect outcome.exit_code == 2 and outcome.stdout == "" and outcome.stderr.contains(message)
  })
}

test "when the two transpositions sound different, it exits with 3 and prints no music"
    with scenarios {
  command = each("shift", "page", "compare", "export")

  // Only the last note is wrong. If all were well, this interval would also raise a range flag.
  old_text = "{Legacy.transpose(duet, -3)}"
  Legacy.transpose.answer_next(Legacy.read_score(old_text.replace("A#1/4", "A1/4")))
  with_tool(() => {
    expect run_command("{command} duet --down m3") == CommandResult {
      exit_code: 3,
      stderr: "transposer: the old and new transpositions sound different, which is a bug\n",
    }
  })
}

fn uncommented(text: Str) -> Text { text.replace("%time", "time").replace("%clef", "clef") }

test "shift, page and compare treat times and clefs as comments, but for page's count" (
  steps: List<Step>,
) with scenarios {
  with_comments = "part Tacet\n%time 6/8\npart Flute\n%time 2/2\n%clef alto\nkey Dm\n"
    + note_list(steps).replace("|\n", "|\n%time  3/4 % waltz\n")
  command = sim.one_of(["shift", "page", "compare"])
  with_tool(() => {
    plain = run_command("{command} - --to F#m", input: with_comments)
    input = uncommented(with_comments)
    miscounts = if command == "page" { plain_model.miscount_warnings(input) } else { "" }
    expect run_command("{command} - --to F#m", input: input)
      == CommandResult { stdout: uncommented(plain.stdout), stderr: miscounts + plain.stderr }
  })
}
