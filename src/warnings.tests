import ./helpers { key_of }
import ./legacy { Legacy }

test "a key is offered once for all parts" {
  expect about_spelling(Legacy.read_score("part A\nkey Abm\npart B\nkey Abm\nkey Gb"), [])
    == ["Abm has 7 flats, and G#m has 5 sharps. To use it, add --accept G#m"]
}

test "an accepted key that wasn't used is pointed out" {
  expect about_spelling(Legacy.read_score("part A\nkey Ab"), [key_of("Ab"), key_of("Abm")])
    == ["Abm isn't a simpler equivalent of any key here"]
}

test "triple signs are pointed out" {
  expect about_spelling(Legacy.read_score("part A\nkey C\nF##4/4 F###4/4\n[C/Bbbb]"), []) == [
    "line 3: F###4/4 needs more than a double sharp or flat",
    "line 4: [C/Bbbb] needs more than a double sharp or flat",
  ]
}
