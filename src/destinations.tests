import ./helpers { down, key_of, up }
import ./legacy { Legacy }

fn interval_for(text: Str, target: Str) -> Interval {
  Destination.key(key_of(target)).interval_from(Legacy.read_score(text))
}

test "the first key in the file goes the nearer way" {
  text = "part Tacet\npart Violin\nkey Dm\nkey F\npart Clarinet\nkey Em"
  expect interval_for(text, "Dm") == up("P1")
  expect interval_for(text, "Fm") == up("m3")
  expect interval_for(text, "Bm") == down("m3")
  expect interval_for(text, "G#m") == up("A4")
  expect interval_for(text, "Abm") == down("A4")
}

expect interval_for("part A\nkey Dm", "F") fails Mistake { line: 2, .. }
expect interval_for("part A", "F") fails Mistake { line: 1, .. }
