// Intervals that know how many letters they span, so an augmented second isn't a minor third.
import ./pitches { Letter }

// A minor third up is 2 letters and 3 semitones. Going down, both are negative.
pub data Interval { letters: Int, semitones: Int }

// A note list spans under eleven octaves, so this leaves out no interval that could be used.
type IntervalNumber = Int where 1 <= it <= 99

// Without its octaves, an interval is a number of steps along the line of fifths.
pub spec fn Interval.fifths(self) -> Int { 7 * @semitones - 12 * @letters }

// No other octave is nearer in sound, or as near and fewer letters away. So no singer is moved by
// more than a tritone.
pub spec fn Interval.is_the_nearer_way(self) -> Bool {
  -6 < @semitones < 6
    or (@semitones == 6 and @letters <= 3)
    or (@semitones == -6 and @letters >= -3)
}

pub fn Interval.reversed(self) -> Interval {
  Interval { letters: -@letters, semitones: -@semitones }
}

// Returns how many twelves to take from `steps` to bring it between -6 and 6. Both semitones and
// fifths come round after twelve. Adding 5, and not 6, leaves a tritone or six signs as they are.
pub fn extra_twelves(steps: Int) -> Int { steps.sign() * ((steps.abs() + 5) / 12) }

// How many semitones a quality adds to the major or perfect interval.
table adjustment(quality: Str, can_be_perfect: Bool) -> Int? {
  "AA" | _     => 2
  "A"  | _     => 1
  "P"  | true  => 0
  "d"  | true  => -1
  "dd" | true  => -2
  "M"  | false => 0
  "m"  | false => -1
  "d"  | false => -2
  "dd" | false => -3
  _    | _     => none
}

// Reads a name such as m3, P5 or A11 as an interval upward.
pub fn Interval.parse(name: Str) -> Interval? {
  digits_at = try name.find_in(ascii_set("0123456789"))
  number = try IntervalNumber.of(try name[digits_at..].parse_digits(10))
  letters = number - 1

  // The major and perfect intervals are those from C to a natural note.
  top = Letter.all[letters % 7]
  added = try adjustment(name[..digits_at], top is :c | :f | :g)
  semitones = 12 * (letters / 7) + top.semitones + added
  if semitones < 0 { return none }
  Interval { letters, semitones }
}
