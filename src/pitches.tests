import ./helpers { down, pitch_of, up }

fn moved(name: Str, interval: Interval) -> Text { "{pitch_of(name).moved(interval)}" }

expect pitch_of(each("C4", "B#3", "Dbb4")).sound() == 60

test "intervals that sound alike spell differently" {
  expect moved("C4", up("m3")) == "Eb4"
  expect moved("C4", up("A2")) == "D#4"
}

test "the octave changes between the letters B and C" {
  expect moved("G#3", up("M3")) == "B#3"
  expect moved("Ab3", up("m3")) == "Cb4"
  expect moved("C0", down("M2")) == "Bb-1"
}

test "a note takes as many signs as it needs" {
  expect moved("D#4", up("M3")) == "F##4"
  expect moved("D##4", up("M3")) == "F###4"
  expect moved("Db4", down("M3")) == "Bbb3"
}
