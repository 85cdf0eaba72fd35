// Major and minor keys.
import ./intervals { Interval }
import ./pitches { Letter, Spelling }

pub data Tonality { tonic: Spelling, is_minor: Bool = false }

pub Tonality is Shown {
  fn text(self) -> Text {
    if @is_minor { "{@tonic}m" } else { "{@tonic}" }
  }
}

pub fn Tonality.moved(self, interval: Interval) -> Tonality {
  Tonality { ..self, tonic: @tonic.moved(interval) }
}

pub Tonality is FromText {
  misfit = "must be a key, such as Bb or F#m"

  fn read(text: Str) -> Tonality? {
    Tonality { tonic: try Spelling.parse(text.trim_suffix("m")), is_minor: text.ends_with("m") }
  }
}

// A signature is its major key's place on the line of fifths, and A minor shares C major's.
pub spec fn Tonality.signs(self) -> Int {
  @tonic.fifths() - if @is_minor { 3 } else { 0 }
}

// Returns the sharps in the key signature, or minus its flats. A double sharp counts as two.
pub fn Tonality.signature(self) -> Int {
  claim result == @signs()

  @tonic.letter.fifths + 7 * @tonic.sharps - if @is_minor { 3 } else { 0 }
}

// Returns the sharps that the signature puts on a letter, or minus its flats. Sharps come in fifths
// from F, and flats in the reverse order.
pub fn Tonality.sharps_on(self, letter: Letter) -> Int {
  (@signature() - (letter.fifths - Letter.f.fifths)).ceil_div(7)
}

// Signatures that are twelve apart sound alike. This is the nearest one with at most six signs.
pub spec fn simplest_signature(signature: Int) -> Int {
  if signature > 6 { return (signature + 5).floor_mod(12) - 5 }
  if signature < -6 { return (signature + 6).floor_mod(12) - 6 }
  signature
}

// Returns the key that sounds the same with the fewest signs, unless this one has as few.
pub fn Tonality.simpler_equivalent(self) -> Tonality? {
  claim (result is none) == (-6 <= @signature() <= 6)
  claim if result is some(simpler) {
    -6 <= simpler.signature() <= 6
      and simpler.signature() == simplest_signature(@signature())
      and simpler.is_minor == @is_minor
      and simpler.tonic.pitch_class() == @tonic.pitch_class()
  }

  letters = @letters_to_simplest()
  if letters == 0 { none } else { @moved(Interval { letters, semitones: 0 }) }
}

// Naming a key by the next letter up, as from G# to Ab, takes twelve sharps off its signature. This
// many such steps leave it with six signs or fewer.
pub fn Tonality.letters_to_simplest(self) -> Int { intervals.extra_twelves(@signature()) }
