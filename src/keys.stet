// Major and minor keys.
import ./pitches { Spelling }

pub data Tonality { tonic: Spelling, is_minor: Bool = false }

pub Tonality is Shown {
  fn text(self) -> Text {
    if @is_minor { "{@tonic}m" } else { "{@tonic}" }
  }
}
