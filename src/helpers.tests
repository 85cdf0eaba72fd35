// Lets tests write values by their musical names.
import ./intervals { Interval }
import ./keys { Tonality }
import ./legacy { Legacy }
import ./notation { bar_text }
import ./pages { Bar }
import ./pitches { Letter, Pitch, Spelling }
import ./scores { Part }

pub fn up(name: Str) -> Interval { Interval.parse(name) else panic("not an interval") }
pub fn down(name: Str) -> Interval { up(name).reversed() }

pub fn key_of(name: Str) -> Tonality { Tonality.read(name) else panic("not a key") }

// Every key that can be offered as a simpler equivalent.
pub fn simpler_keys() -> List<Tonality> {
  major = "Gb Db Ab Eb Bb F C G D A E B F#"
  minor = "Ebm Bbm Fm Cm Gm Dm Am Em Bm F#m C#m G#m D#m"
  "{major} {minor}".words().map(key_of)
}

pub fn pitch_of(name: Str) -> Pitch {
  letter = Letter.from_name(name[..1].lower_ascii()) else panic("not a letter")
  octave = name[1..].trim_chars(ascii_set("#b")).to_int() else panic("not an octave")
  Pitch { spelling: Spelling { letter, sharps: name.count("#") - name.count("b") }, octave }
}

// Reads this music as a score's only part.
pub fn part_of(music: Str, key: Str = "C") -> Part {
  Legacy.read_score("part A\nkey {key}\n{music}").parts[0]
}

pub fn bars_of(music: Str, key: Str = "C") -> List<Bar> { pages.lay_out(part_of(music, key).items) }

pub fn page(key: Str, music: Str) -> Text { bars_of(music, key).map(bar_text).join(" | ") }

// Together these make every interval up to a tenth, and many that have no name.
pub type Letters = Int where -9 <= it <= 9
pub type Semitones = Int where -16 <= it <= 16

// The steps of a generated note list. They use few octaves and signs, so that notes often meet on
// one line of the staff.
pub type FewSharps = Int where -2 <= it <= 2
pub type MiddleOctave = Int where 3 <= it <= 4
pub data NoteName { letter: Letter, sharps: FewSharps }

pub type Marking =
  | barline
  | comment
  | chord(root: NoteName, bass: NoteName?)
  | no_chord
  | key(tonic: NoteName, is_minor: Bool)

pub type Step =
  | note(NoteName, MiddleOctave)
  | tie(NoteName, MiddleOctave, across: List<Marking>)
  | marking(Marking)
  | rest
  | new_part

pub NoteName is Shown {
  fn text(self) -> Text { "{@letter.text}{["bb", "b", "", "#", "##"][@sharps + 2]}" }
}

Marking is Shown {
  fn text(self) -> Text {
    match self {
      :barline => "|\n"
      :comment => "% not a note: C#4/4\r\n"
      :chord(root, none) => "[{root}m7b5] "
      :chord(root, some(bass)) => "[{root}/{bass}] "
      :no_chord => "[N.C.] "
      :key(tonic, is_minor) => "\nkey {tonic}{if is_minor { "m" } else { "" }}\n"
    }
  }
}

pub fn note_list(steps: [Step]) -> Text {
  var text = "part Violin\nrange G3 E7\nkey Dm\n"
  for at, step in steps {
    text.add(match step {
      :note(name, octave) => "{name}{octave}/8. "
      :tie(name, octave, across) =>
        "{name}{octave}/4~ {across.map(marking => "{marking}").join("")}{name}{octave}/2 "
      :marking(marking) => "{marking}"
      :rest => "r/4\t"
      :new_part => "\npart Bandoneón {at + 1}\nkey E\n"
    })
  }

  text
}
