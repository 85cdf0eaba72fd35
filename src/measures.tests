import ./helpers { bars_of }

fn measures_of(music: Str) -> List<Measure> {
  bars = bars_of(music)
  var pending = Change {}, measures = List<Measure>()
  for at, count in counts.of_bars(bars) { measures.push(Measure.of(bars[at], count, edit pending)) }
  measures
}

fn Sign.outline(self) -> Text {
  match self {
    :change(Change { key, time }) =>
      "({key.map(each => "{each}") else "-"} {time.map(each => "{each}") else "-"})"
    :chord(chord) => "{chord}"
    :no_chord => "[N.C.]"
  }
}

// Shows each measure's signs, and the duration of each note and rest.
fn outline(music: Str) -> List<Text> {
  measures_of(music).map(
    measure => measure.events
      .map(event => {
        event.signs.map(sign => "{sign.outline()} ").join("") + "{event.sound.duration()}"
      })
      .join(" ")
  )
}

test "the last key and time go together just before the next music, or else nowhere" {
  expect outline(
    "time 2/4\nC4/2\nkey G\n|\ntime 4/4\nkey D\n|\ntime 3/4\n[D] r/2. |\nkey A\ntime 2/2"
  ) == ["(C 2/4) 384", "(D 3/4) [D] 576"]
  expect outline("time 2/4\nC4/4 [G]\nkey C\nC4/4 |\ntime 2/4\nC4/2")
    == ["(C 2/4) 192 [G] (C -) 192", "(- 2/4) 384"]
}

test "a time lasts until the next, and one that no music follows changes no bar" {
  measures = measures_of("time 2/4\n[C] | [C] |\ntime 6/8\n[C] | [C] |\ntime 4/4")
  expect measures.map(measure => "{measure.count.time}") == ["2/4", "2/4", "6/8", "6/8"]
  expect measures.map(measure => measure.count.duration) == [384, 384, 576, 576]
}

test "a bar of chord symbols gets its rest after the last of them" {
  expect outline("time 2/4\n[C]\nkey G\n[N.C.]\nkey D\n| [D]")
    == ["(C 2/4) [C] (G -) [N.C.] 384", "(D -) [D] 384"]
}

test "a bar that can't be written says why" {
  for (music, reason) in [
    ("C4/2", "expected a time before it, as in 'time 2/4'"),
    ("[C] |\ntime 2/4", "expected a time before it, as in 'time 2/4'"),
    ("time 2/4\nC4/5", "/5 isn't a length that can be exported"),
    ("time 2/4\nr/12.", "/12. isn't a length that can be exported"),
    ("time 2/4\nC4/2 [G7] | C4/2", "a chord symbol follows its last note or rest"),
    ("time 2/4\nr/2 [N.C.]", "a chord symbol follows its last note or rest"),
    ("time 2/4\nC4/2~ | [G7] | C4/2", "a tie passes over it, and it has no note"),
  ] {
    expect measures_of(music) fails Flaw { reason }
  }
}

test "a bar's first bad symbol is reported, ahead of the lack of a time" {
  expect measures_of("C4/5 C-1/4") fails Flaw { reason: "/5 isn't a length that can be exported" }
  expect measures_of("C-1/4 C4/5") fails Flaw { reason: "C-1/4 is below octave 0" }
}

test "a key of more than seven signs is refused, but only if it would be written" {
  (key, simpler) = each(("G#", "Ab"), ("Fb", "E"), ("E#m", "Fm"), ("Dbm", "C#m"), ("C####", "E"))
  reason = "{key} has more than seven signs. To mend it, add --accept {simpler}"
  expect measures_of("time 2/4\nr/4\nkey {key}\nr/4") fails Flaw { reason }
  expect outline("time 2/4\nkey {key}\nkey C#\nr/4\nkey Abm\nr/4\nkey {key}")
    == ["(C# 2/4) 192 (Abm -) 192"]
}

test "a triple sign and octave 0 are as far as a measure goes" {
  expect measures_of("time 4/4\n[F###/Bbbb] F###4/4 Bbbb4/4 C0/4 Cb0/4") succeeds

  for word in ["F####4/4", "Bbbbb4/4", "[F####m]", "[C/Bbbbb]"] {
    reason = "{word} needs more than a triple sharp or flat"
    expect measures_of("time 1/4\n{word}") fails Flaw { reason }
  }

  expect measures_of("time 1/4\nB#-1/4") fails Flaw { reason: "B#-1/4 is below octave 0" }
}
