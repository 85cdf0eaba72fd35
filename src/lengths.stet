// The lengths that can be exported, and how long they last. Durations are counted in divisions of a
// quarter note, which are fine enough that every length is a whole number of them.
import ./scores { TimeSignature }

pub const divisions = 192
const whole_note = 4 * divisions

// `plain` and `triplet` are the lengths that a note list gives to notes of this shape.
pub table Shape | text: Str | per_whole: Int | plain: Str | triplet: Str? {
  whole         | "whole"   | 1              | "1"        | none
  half          | "half"    | 2              | "2"        | "3"
  quarter       | "quarter" | 4              | "4"        | "6"
  eighth        | "eighth"  | 8              | "8"        | "12"
  sixteenth     | "16th"    | 16             | "16"       | "24"
  thirty_second | "32nd"    | 32             | "32"       | "48"
  sixty_fourth  | "64th"    | 64             | "64"       | none
}

pub type Dots = Int where 0 <= it <= 2
pub data Length { shape: Shape, dots: Dots = 0, is_triplet: Bool = false }

// Reads what follows a note's slash, such as 8. or 12.
pub fn Length.parse(text: Str) -> Length? {
  if Shape.all.first_where(each => each.triplet == text) is some(shape) {
    return Length { shape, is_triplet: true }
  }

  number = text.trim_suffix(".").trim_suffix(".")
  shape = try Shape.all.first_where(each => each.plain == number)
  Length { shape, dots: text.size - number.size }
}

pub fn Length.duration(self) -> Int {
  claim 0 < result < 2 * whole_note

  plain = whole_note / @shape.per_whole

  // Each dot adds half as much as what stands before it.
  dotted = match @dots {
    0 => plain
    1 => plain + plain / 2
    2 => plain + plain / 2 + plain / 4
  }

  if @is_triplet { dotted * 2 / 3 } else { dotted }
}

pub fn full_bar(time: TimeSignature) -> Int { time.beats * (whole_note / time.beat_type) }

// Writes a duration as a fraction of a whole note, such as 3/8.
pub fn fraction(duration: Int) -> Text {
  common = duration.gcd(whole_note)
  "{duration / common}/{whole_note / common}"
}

pub fn difference(excess: Int) -> Text {
  "{fraction(excess.abs())} {if excess > 0 { "longer" } else { "shorter" }}"
}
