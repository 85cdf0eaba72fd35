// Major and minor keys.
import ./intervals { Interval }
import ./pitches { Spelling }

pub data Tonality { tonic: Spelling, is_minor: Bool = false }

pub Tonality is Shown {
  fn text(self) -> Text {
    if @is_minor { "{@tonic}m" } else { "{@tonic}" }
  }
}

pub fn Tonality.moved(self, interval: Interval) -> Tonality {
  Tonality { ..self, tonic: @tonic.moved(interval) }
}
