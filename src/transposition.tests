import ./helpers { Letters, Semitones, Step, down, key_of, note_list, up }
import ./legacy { Legacy }

fn transposed(music: Str, interval: Interval, accepted: [Str] = []) -> Text {
  text = "{transpose(Legacy.read_score("part A\n{music}"), interval, accepted.map(key_of))}"
  text.trim_prefix("part A\n")
}

test "a minor key keeps its leading note" {
  expect transposed("key Dm\nD4/4 C#4/8 Bb3/8~ | Bb3/4 r/4", up("m3"))
    == "key Fm\nF4/4 E4/8 Db4/8~ | Db4/4 r/4"
  expect transposed("key Am\nA4/4 G#4/4", down("m2")) == "key G#m\nG#4/4 F##4/4"
}

test "every key change moves" {
  expect transposed("key Dm\nF4/2 |\nkey D\nF#4/2", down("M2")) == "key Cm\nEb4/2 |\nkey C\nE4/2"
}

test "a chord's root and bass move, and its quality stays" {
  expect transposed("key Dm\n[Em7b5/Bb] [A7(b9,#5)/C#] [F6/9]", up("m3"))
    == "key Fm\n[Gm7b5/Db] [C7(b9,#5)/E] [Ab6/9]"
}

test "ranges and comments stay" {
  expect transposed("range G3 E7\nkey C % was D\nC4/4  % C4/4\n", up("P5"))
    == "range G3 E7\nkey G % was D\nG4/4  % C4/4\n"
}

test "a simpler key is used only where it's accepted" {
  music = "key Em\n[B7] G4/4\nkey E\n[B7/D#] G#4/4\nkey A\nA4/4"
  expect transposed(music, up("M3"))
    == "key G#m\n[D#7] B4/4\nkey G#\n[D#7/F##] B#4/4\nkey C#\nC#5/4"
  expect transposed(music, up("M3"), ["Ab"])
    == "key G#m\n[D#7] B4/4\nkey Ab\n[Eb7/G] C5/4\nkey C#\nC#5/4"
}

test "an accepted key applies each time that it comes, in every part, and not to its relative" {
  expect transposed("key E\nE4/4\nkey C#m\nE4/4\nkey E\nE4/4\npart B\nkey E\n[E]", up("M3"), ["Ab"])
    == "key Ab\nAb4/4\nkey E#m\nG#4/4\nkey Ab\nAb4/4\npart B\nkey Ab\n[Ab]"
}

test "accepting a key that's no simpler changes nothing" {
  expect transposed("key C\nC4/4", up("A4"), ["Gb"]) == "key F#\nF#4/4"
  expect transposed("key C\nC4/4", up("m2"), ["C#"]) == "key Db\nDb4/4"
}

test "a tie keeps its spelling into a simpler key, and out of it" {
  expect transposed("key Em\nE4/2~ |\nkey E\n[E] E4/2~ | E4/4 E4/4", up("M3"), ["Ab"])
    == "key G#m\nG#4/2~ |\nkey Ab\n[Ab] G#4/2~ | G#4/4 Ab4/4"
  expect transposed("key E\nE4/2~ |\nkey Em\nE4/4 E4/4", up("M3"), ["Ab"])
    == "key Ab\nAb4/2~ |\nkey G#m\nAb4/4 G#4/4"
  expect transposed("key C\nE4/1~\nkey E\n[E] E4/1~\nkey A\nE4/4 E4/4", up("M3"), ["Ab", "Db"])
    == "key E\nG#4/1~\nkey Ab\n[Ab] G#4/1~\nkey Db\nG#4/4 Ab4/4"
}

test "up and back through a file restores the text" (
  steps: List<Step>,
  letters: Letters,
  semitones: Semitones,
) {
  interval = Interval { letters, semitones }
  original = note_list(steps)
  there = "{transpose(Legacy.read_score(original), interval)}"
  expect "{transpose(Legacy.read_score(there), interval.reversed())}" == original
}
