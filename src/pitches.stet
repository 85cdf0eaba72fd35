// Spelled pitches, and how an interval moves them.
import ./intervals { Interval }

// `semitones` is how far a letter is above C, and `fifths` is its place in the circle of fifths.
pub table Letter | text: Str | semitones: Int | fifths: Int {
  c              | "C"       | 0              | 0
  d              | "D"       | 2              | 2
  e              | "E"       | 4              | 4
  f              | "F"       | 5              | -1
  g              | "G"       | 7              | 1
  a              | "A"       | 9              | 3
  b              | "B"       | 11             | 5
}

// A note's name without its octave. Flats count as negative sharps. They don't stop at two, since
// respelling a triple sharp would lose the way back to the original.
pub data Spelling { letter: Letter, sharps: Int = 0 }

// C4 is middle C. The octave goes with the letter, so B#3 sounds as C4.
pub data Pitch { spelling: Spelling, octave: Int }

pub Spelling is Shown {
  fn text(self) -> Text {
    signs = if @sharps < 0 { "b".repeat(-@sharps) } else { "#".repeat(@sharps) }
    "{@letter.text}{signs}"
  }
}

pub Pitch is Shown {
  fn text(self) -> Text { "{@spelling}{@octave}" }
}

// Reads a name such as C, F# or Bbb.
pub fn Spelling.parse(name: Str) -> Spelling? {
  letter = try Letter.all.first_where(each => name.starts_with(each.text))
  spelling = Spelling { letter, sharps: name.count("#") - name.count("b") }
  if "{spelling}" == name { spelling } else { none }
}

// Semitones above C0, for claims, whose arithmetic can't overflow.
pub spec fn Pitch.height(self) -> Int {
  12 * @octave + @spelling.letter.semitones + @spelling.sharps
}

// Returns the MIDI number, which is 60 for middle C.
pub fn Pitch.sound(self) -> Int {
  12 * (@octave + 1) + @spelling.letter.semitones + @spelling.sharps
}

// Returns the piano key within an octave, from 0 for C to 11 for B.
pub fn Spelling.pitch_class(self) -> Int { (@letter.semitones + @sharps).floor_mod(12) }

// Counts lines and spaces up from C0.
pub fn Pitch.staff_position(self) -> Int { 7 * @octave + Int(@spelling.letter) }

// The same, for claims.
pub spec fn Pitch.line(self) -> Int { 7 * @octave + Int(@spelling.letter) }

pub spec fn are_apart(from: Pitch, to: Pitch, interval: Interval) -> Bool {
  (a, b, octaves) = (from.spelling, to.spelling, to.octave - from.octave)
  7 * octaves + Int(b.letter) - Int(a.letter) == interval.letters
    and 12 * octaves + b.letter.semitones - a.letter.semitones + b.sharps - a.sharps
      == interval.semitones
}

// Each spelling has a place of its own on the line of fifths: … Eb Bb F C G D A E B F# C# …
pub spec fn Spelling.fifths(self) -> Int { @letter.fifths + 7 * @sharps }

// The interval's letters choose the line or space, and sharps or flats make up its semitones.
pub fn Pitch.moved(self, interval: Interval) -> Pitch {
  claim result.sound() == @sound() + interval.semitones
  claim result.staff_position() == @staff_position() + interval.letters
  claim are_apart(self, result, interval)

  position = @staff_position() + interval.letters
  letter = Letter.all[position.floor_mod(7)]
  natural = Pitch { spelling: Spelling { letter }, octave: position.floor_div(7) }
  sharps = @sound() + interval.semitones - natural.sound()
  Pitch { ..natural, spelling: Spelling { letter, sharps } }
}

pub fn Spelling.moved(self, interval: Interval) -> Spelling {
  claim result.fifths() == @fifths() + interval.fifths()

  Pitch { spelling: self, octave: 0 }.moved(interval).spelling
}

// Goes whichever way is nearer in sound. A tritone goes the way that spans fewer letters, since
// always taking it the same way would come back in another octave.
pub fn Spelling.interval_to(self, target: Spelling) -> Interval {
  claim @moved(result) == target and result.is_the_nearer_way()
  claim @fifths() + result.fifths() == target.fifths()

  letters = (Int(target.letter) - Int(@letter) + 3).floor_mod(7) - 3
  start = Pitch { spelling: self, octave: 0 }
  end = Pitch { spelling: target, octave: (Int(@letter) + letters).floor_div(7) }
  semitones = end.sound() - start.sound()

  // Sharps and flats can stretch a few letters past a tritone, as from Eb up to A#.
  extra_octaves = intervals.extra_twelves(semitones)
  Interval { letters: letters - 7 * extra_octaves, semitones: semitones - 12 * extra_octaves }
}

pub proof fn the_way_back_is_the_reverse(a: Spelling, b: Spelling) {
  claim b.interval_to(a) == a.interval_to(b).reversed()
}

pub proof fn moving_back_restores_a_pitch(pitch: Pitch, interval: Interval) {
  claim pitch.moved(interval).moved(interval.reversed()) == pitch
}
