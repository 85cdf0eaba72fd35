import ./legacy { Legacy }

fn flagged(range: Str, music: Str) -> List<Text> {
  flags(Legacy.read_score("part A\n{range}\nkey C\n{music}").parts[0]).map(flag => "{flag}")
}

test "both ends are in range, however they're spelled" {
  expect flagged("range G3 E7", "G3/4 F##3/4 Abb3/4 E7/4 Fb7/4 D##7/4 [C/F] r/4").is_empty()
}

test "a semitone beyond either end is flagged, in each bar where it's held" {
  expect flagged("range G3 E7", "C4/4 Gb3/4~ | Gb3/2 | r/2 | E#7/2") == [
    "bar 1: Gb3 is below the range G3 to E7",
    "bar 2: Gb3 is below the range G3 to E7",
    "bar 4: E#7 is above the range G3 to E7",
  ]
}

test "a part with no range has no flags" { expect flagged("", "C-1/4 G9/4").is_empty() }
