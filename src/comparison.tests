import ./helpers { Letters, Semitones, Step, key_of, note_list, up }
import ./intervals { Interval }
import ./scores { Mistake }

test "respelled with sharps, the new transposition is the old one" (
  steps: List<Step>,
  letters: Letters,
  semitones: Semitones,
) {
  both = Comparison.of(note_list(steps), :interval(Interval { letters, semitones }))
  expect Legacy.transpose("{both.new_score}", 0) == both.old_score
}

test "accepting simpler keys changes no sound and splits no tie" (
  steps: List<Step>,
  letters: Letters,
  semitones: Semitones,
) {
  accepted = "Gb Db Ab Eb Bb F C G D A E B F# Cm Em G#m".words().map(key_of)
  both = Comparison.of(note_list(steps), :interval(Interval { letters, semitones }), accepted)
  expect Legacy.transpose("{both.new_score}", 0) == both.old_score
  for part in both.new_score.parts { ties.check_spelling(part.items) }
}

test "any difference in sound from the old transposition is refused" {
  text = "part A\nkey C\n[G7/B] E4/4~ | E4/2 F4/8 [N.C.] r/1\npart B"
  (right, wrong) = each(
    ("F4", "F#4"),
    ("F4", "F5"),
    ("/8", "/16"),
    ("~", ""),
    ("[G", "[A"),
    ("7", "9"),
    ("/B", "/D"),
    ("/B", ""),
    ("[N.C.]", "[C]"),
    ("[G7/B]", "[N.C.]"),
    ("key C", "key D"),
    ("key C", "key Cm"),
    ("r/1", "r/2"),
    ("r/1", ""),
    ("part B", ""),
  )
  Legacy.transpose.answer_next(Legacy.read_score(text.replace(right, wrong)))
  expect Comparison.of(text, :interval(up("P1"))) fails Disagreement {}
}

test "a tie between two spellings is refused" {
  expect Comparison.of(
    "part A\nkey E\nG#4/2~ |\nkey Ab\n[Ab] Ab4/2",
    :interval(up("M2")),
  ) fails Mistake { line: 5, reason: "G#4 is tied to Ab4, so spell them alike" }
}

test "a note can't go beyond what a note list holds" {
  expect Comparison.of("part A\nkey C\nG9/1", :interval(up("m2"))) fails Mistake {
    line: 3,
    reason: "G9 wouldn't stay between C-1 and G9",
  }
}
