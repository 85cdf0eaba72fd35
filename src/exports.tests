import ./legacy { Legacy }

// The parts are named A, B and C, and begin in 2/4.
fn refusal(parts: [Str]) -> Text? {
  var text = ""
  for at, music in parts {
    text.add("part {["A", "B", "C"][at]}\nkey C\ntime 2/4\n{music}\n")
  }

  score = Legacy.read_score(text)
  _ = Export.of(score) catch e { return "{e}" }
  none
}

test "only the first and last bars may be short, and none may be long" {
  expect refusal(["| r/8 | | r/2 | r/4. |\nkey G\n|"]) is none
  expect refusal(["r/2 | r/4.. | r/2"]) == "A, bar 2: it's 1/16 shorter than its time, 2/4"
  expect refusal(["r/2 r/64 | r/2"]) == "A, bar 1: it's 1/64 longer than its time, 2/4"
  expect refusal(["r/2 | r/3 r/3"]) == "A, bar 2: it's 1/6 longer than its time, 2/4"
}

test "each bar is as long as in the first part that has music" {
  expect refusal(["r/8 | r/2", "r/4 | r/2"]) == "B, bar 1: it's 1/8 longer than in A"
  expect refusal(["", "r/8 | r/2", "r/8 | r/4"]) == "C, bar 2: it's 1/4 shorter than in B"
  expect refusal(["[C] | [C] | [C]", "[C] |\ntime 3/4\n[C] | [C]"])
    == "B, bar 2: it's 1/4 longer than in A"
  expect refusal(["time 3/4\n[C] | [C] | [C]", "", "time 6/8\n[C] | [C] | [C]"]) is none
}

test "a bar that only one of two parts has is blamed on the later part" {
  expect refusal(["r/2", "r/2 | r/2 | r/2"]) == "B, bar 2: A has no such bar"
  expect refusal(["r/2 | r/2 | r/2", "r/2"]) == "B, bar 2: it's missing, and A has it"
}

test "the earliest bad bar of the first bad part is reported, whatever is wrong with it" {
  expect refusal(["r/2 | r/2 | r/5", "r/1"]) == "A, bar 3: /5 isn't a length that can be exported"
  expect refusal(["r/2 | r/2", "r/4 | r/5 | r/2"]) == "B, bar 1: it's 1/4 shorter than in A"
  expect refusal(["C4/2~ | [G7] | [C] | C4/1"])
    == "A, bar 2: a tie passes over it, and it has no note"
}

test "a key is blamed on the bar that it would be written in" {
  expect refusal(["r/2\nkey G#\n| r/2"])
    == "A, bar 2: G# has more than seven signs. To mend it, add --accept Ab"
}

test "a note list with no music is refused" {
  expect refusal(["", "| |"]) == "there's no music to export"
}
