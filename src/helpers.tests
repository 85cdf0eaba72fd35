// Lets tests write values by their musical names.
import ./intervals { Interval }
import ./pitches { Letter, Pitch, Spelling }

pub fn up(name: Str) -> Interval { Interval.parse(name) else panic("not an interval") }
pub fn down(name: Str) -> Interval { up(name).reversed() }

pub fn pitch_of(name: Str) -> Pitch {
  letter = Letter.from_name(name[..1].lower_ascii()) else panic("not a letter")
  octave = name[1..].trim_chars(ascii_set("#b")).to_int() else panic("not an octave")
  Pitch { spelling: Spelling { letter, sharps: name.count("#") - name.count("b") }, octave }
}
