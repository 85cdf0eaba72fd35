// These tests call the real Python.
import ./helpers { Step, note_list, pitch_of }
import ./keys { Tonality }
import ./pitches { Spelling }
import ./scores { Chord, InstrumentRange, Note }

test "each kind of symbol comes through" {
  text = "part Violin  I\nrange G3 E7\nkey Bbm\n[Bb6/9/F#] Bbb4/8.~ |\nBbb4/16 r/4"
  [part] = Legacy.read_score(text).parts else panic("expected one part")
  b_flat = Spelling { letter: :b, sharps: -1 }
  expect part.name == "Violin I"
  expect part.range == InstrumentRange { lowest: pitch_of("G3"), highest: pitch_of("E7") }
  expect part.items.map(item => item.line) == [3, 4, 4, 4, 5, 5]
  expect part.items.map(item => item.symbol) == [
    :key(Tonality { tonic: b_flat, is_minor: true }),
    :chord(Chord { root: b_flat, quality: "6/9", bass: Spelling { letter: :f, sharps: 1 } }),
    :note(Note { pitch: pitch_of("Bbb4"), length: "8.", is_tied: true }),
    :barline,
    :note(Note { pitch: pitch_of("Bbb4"), length: "16", is_tied: false }),
    :rest("4"),
  ]
}

test "a score prints exactly as it was written" (steps: List<Step>, has_byte_order_mark: Bool) {
  text = (if has_byte_order_mark { "\u{feff}" } else { "" }) + note_list(steps)
  expect "{Legacy.read_score(text)}" == text
}

test "the old transposition spells everything with sharps" {
  expect "{Legacy.transpose("part A\nkey C\n[F/C] C4/4 F4/4 B4/4", 3)}"
    == "part A\nkey D#\n[G#/D#] D#4/4 G#4/4 D5/4"
}

test "a mistake is reported with its line" {
  for (text, line, reason) in [
    ("% empty", 1, "there are no parts"),
    ("\nkey C", 2, "expected a part first, as in 'part Violin'"),
    ("part", 1, "the part needs a name"),
    ("part A\r\nC4/4", 2, "expected a key before the music, as in 'key Dm'"),
    ("part A\nkey D minor", 2, "expected one key, as in 'key Bb' or 'key F#m'"),
    ("part A\nrange G3", 2, "expected the lowest and highest notes, as in 'range G3 E7'"),
    ("part A\nrange E7 G3", 2, "the range's lowest note has to come first"),
    ("part A\nrange G3 E7\nrange G3 E6", 3, "the part already has a range"),
    ("part A\nkey C\nG#9/4", 3, "G#9 isn't between C-1 and G9"),
    ("part A\nkey C\nC4/4~\nD4/4", 3, "C4/4~ isn't followed by the same pitch"),
    ("part A\nkey C\nC4/4~ r/4 C4/4", 3, "C4/4~ isn't followed by the same pitch"),
    ("part A\nkey C\nC4/4~\npart B\nkey C\nC4/4", 3, "C4/4~ isn't followed by the same pitch"),
    ("part A\nkey C\nC4/4~", 3, "C4/4~ isn't followed by the same pitch"),
  ] {
    expect Legacy.read_score(text) fails Mistake { line, reason }
  }
}

test "a word that might be misread is refused" {
  word = each("H4/4", "C4", "C04/4", "C#b4/4", "r/4~", "[Do7]", "[Fam]", "[B♭]", "[C/e]", "[C#b5]")
  expect Legacy.read_score("part A\nkey C\n{word}") fails Mistake { line: 3, .. }
}

test "a diminished seventh and a minor-major seventh are each written one way" {
  (taken, refused) = each(("[C°7]", "[Co7]"), ("[Cm(maj7)]", "[Cm/maj7]"))
  expect "{Legacy.read_score("part A\nkey C\n{taken}")}" == "part A\nkey C\n{taken}"
  expect Legacy.read_score("part A\nkey C\n{refused}") fails Mistake { line: 3, .. }
}

test "no chord is spelled just one way" {
  expect Legacy.read_score("part A\nkey C\n[N.C.]").parts[0].items[1].symbol == :no_chord

  word = each("N.C.", "[NC]", "[N.C]", "[n.c.]", "[N. C.]", "[N.C./G]", "[N.C.]~")
  expect Legacy.read_score("part A\nkey C\n{word}") fails Mistake { line: 3, .. }
}

test "a time's top is 1 to 32, and its bottom a power of two up to 32" {
  for top in 0..=40 {
    for bottom in [0, 1, 2, 3, 4, 6, 8, 12, 16, 32, 64] {
      text = "part A\ntime {top}/{bottom}"
      if 1 <= top <= 32 and [1, 2, 4, 8, 16, 32].has(bottom) {
        expect "{Legacy.read_score(text)}" == text
      } else {
        expect Legacy.read_score(text) fails Mistake { line: 2, .. }
      }
    }
  }
}

test "a time is spelled just one way" {
  time = each("", "2", "C", "02/4", "2/04", "2 / 4", "2/4.", "-2/4", "٢/4", "2/4 3/4", "2/4 C4/2")
  reason = "expected 1 to 32 over 1, 2, 4, 8, 16 or 32, as in 'time 2/4'"
  expect Legacy.read_score("part A\nkey C\ntime {time}") fails Mistake { line: 3, reason }
}

test "a time stands before a part's music or between its bars" {
  above = each("", "|", "time 2/4", "C4/2 |", "C4/2~ | |", "[C] |\nkey G", "C4/2\npart B")
  text = "part A\nkey C\n{above}\ntime 3/4\nkey D\nC4/2."
  expect "{Legacy.read_score(text)}" == text
}

test "a time inside a bar is refused" {
  above = "| {each("C4/4", "r/4", "[C]", "[N.C.]")}\n{each("", "key G")}"
  text = "part A\nkey C\n{above}\ntime 3/4\n{each("", "|", "C4/4")}"
  reason = "a time has to come before the part's music or after a barline"
  expect Legacy.read_score(text) fails Mistake { line: 5, reason }
}

test "a time needs a part, and doesn't stand in for its key" {
  expect Legacy.read_score("time 2/4\npart A") fails Mistake { line: 1, .. }

  reason = "expected a key before the music, as in 'key Dm'"
  expect Legacy.read_score("part A\nkey C\npart B\ntime 2/4\nC4/2") fails Mistake {
    line: 5,
    reason,
  }
}

test "a clef stands anywhere in its own part, and the default is treble" {
  text = "part A\nclef alto\nkey C\npart B\npart C\nkey C\nC3/4~\nclef  bass % low\nC3/4\n"
    + "part D\nkey C\nC4/1 |\nclef treble"
  score = Legacy.read_score(text)
  expect score.parts.map(part => part.clef) == [:alto, :treble, :bass, :treble]
  expect "{score}" == text
}

test "a malformed or misplaced clef is refused" {
  expected = "expected 'clef treble', 'clef alto' or 'clef bass'"
  for (text, line, reason) in [
    ("clef bass\npart A", 1, "expected a part first, as in 'part Violin'"),
    ("part A\nclef", 2, expected),
    ("part A\nclef tenor", 2, expected),
    ("part A\nclef Bass", 2, expected),
    ("part A\nkey C\nclef bass C3/1", 3, expected),
    ("part A\nclef treble\nclef treble", 3, "the part already has a clef"),
  ] {
    expect Legacy.read_score(text) fails Mistake { line, reason }
  }
}

table CommentPiece | text: Str | is_space: Bool {
  barline          | "|"       | false
  percent          | "%"       | false
  chord            | "[A7]"    | false
  space            | " "       | true
  tab              | "\t"      | true
  no_break_space   | "\u{a0}"  | true
}

test "on any line, a comment is refused just when it opens with a barline" (
  pieces: List<CommentPiece>,
) {
  comment = "%" + pieces.map(piece => piece.text).join("")
  lines = ["", "part A", "range C4 C5 ", "clef alto", "key C", "time 2/4", "", "| [C] | ", "| [F]"]
  for line_break in ["\n", "\r", "\u{2028}"] {
    for at in 0..lines.size {
      var commented = lines.map(line => copy line)
      commented[at].add(comment)
      text = commented.join(line_break)
      if pieces.first_where(piece => not piece.is_space) is some(:barline) {
        line = at + 1
        expect Legacy.read_score(text) fails Mistake { line, .. }
      } else {
        expect "{Legacy.read_score(text)}" == text
      }
    }
  }
}

// Stepping along the signs, one way or the other, leads from this place to a digit.
fn reaches_digit(quality: Str, at: Int) -> Bool {
  [copy quality.bytes[at..], quality.bytes[..at].reversed()].any(way => {
    way.first_where(byte => byte is not 'b' | '#') is some('0'..='9')
  })
}

test "a quality is read just when each of its signs belongs to a number" {
  pieces = ["", "b", "#", "7", "sus", "(", ")", "/9"]
  (start, bass) = (each("m", "7", "°"), each("", "/Ab"))
  for first in pieces {
    for second in pieces {
      for third in pieces {
        quality = "{start}{first}{second}{third}"
        text = "part A\nkey C\n[F#{quality}{bass}]"
        if every at, byte in quality.bytes { byte is not 'b' | '#' or reaches_digit(quality, at) } {
          expect "{Legacy.read_score(text)}" == text
        } else {
          expect Legacy.read_score(text) fails Mistake { line: 3, .. }
        }
      }
    }
  }
}
