import ./helpers { bars_of }

fn found_in(music: Str) -> Text? { "{try first_miscounted(bars_of(music))}" }

test "only the first and last bars may be short, even if those can't be counted" {
  expect found_in("time 2/4\n| r/8 | | r/2 | r/4. |\nkey G\n|") is none
  expect found_in("time 2/4\n[C] | r/4 | r/5") == "bar 2: it's 1/4 shorter than its time, 2/4"
  expect found_in("time 2/4\nr/2 | r/3 r/3") == "bar 2: it's 1/6 longer than its time, 2/4"
}

test "a time applies only to the music after it" {
  expect found_in("r/1 | r/8 |\ntime 3/4\nr/2. |\ntime 2/4") is none
  expect found_in("time 4/4\n|\ntime 2/4\nr/1 |\ntime 4/4")
    == "bar 1: it's 1/2 longer than its time, 2/4"
}

test "a bar is counted even if something else would stop its export" {
  bar = each("C4/1 [G7]", "key G#\nC4/1", "F####4/1", "C-1/1")
  expect found_in("time 3/4\n{bar}") == "bar 1: it's 1/4 longer than its time, 3/4"
}
