import ./helpers { Letters, Semitones, Step, key_of, note_list }
import ./intervals { Interval }
import ./legacy { Legacy }
import ./transposition { transpose }

test "a key is offered once for all parts" {
  expect about_spelling(Legacy.read_score("part A\nkey Abm\npart B\nkey Abm\nkey Gb"), [])
    == ["Abm has 7 flats, and G#m has 5 sharps. To use it, add --accept G#m"]
}

test "accepting the keys that are offered leaves none with more than six signs" (
  steps: List<Step>,
  letters: Letters,
  semitones: Semitones,
) {
  (original, interval) = (Legacy.read_score(note_list(steps)), Interval { letters, semitones })
  offered = about(transpose(original, interval), [])
    .filter_map(warning => warning.cut_text("add --accept ").1.map(key_of))

  simpler = transpose(original, interval, offered)
  expect keys_in(simpler).all(key => key.signature().abs() <= 6)
  expect about_spelling(simpler, offered).all(warning => warning.contains("more than a double"))
}

test "an accepted key that wasn't used is pointed out" {
  expect about_spelling(Legacy.read_score("part A\nkey Ab"), [key_of("Ab"), key_of("Abm")])
    == ["Abm isn't a simpler equivalent of any key here"]
}

test "triple signs are pointed out" {
  expect about_spelling(Legacy.read_score("part A\nkey C\nF##4/4 F###4/4\n[C/Bbbb]"), []) == [
    "line 3: F###4/4 needs more than a double sharp or flat",
    "line 4: [C/Bbbb] needs more than a double sharp or flat",
  ]
}
