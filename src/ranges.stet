// Finds the notes that an instrument can't play.
import ./pages
import ./pitches { Pitch }
import ./scores { InstrumentRange, Part }

pub type Side = below | above
pub data Flag { bar: Int, pitch: Pitch, side: Side, range: InstrumentRange }

pub Flag is Shown {
  fn text(self) -> Text { "bar {@bar}: {@pitch} is {@side.name} the range {@range}" }
}

// This goes by sound, so a violin can play F##3, which is its open G.
fn side_outside(range: InstrumentRange, pitch: Pitch) -> Side? {
  if pitch.sound() < range.lowest.sound() { return :below }
  if pitch.sound() > range.highest.sound() { return :above }
  none
}

pub fn flags(part: Part) -> List<Flag> {
  range = part.range else return []
  var found = List<Flag>()
  for at, bar in pages.lay_out(part.items) {
    for mark in bar.marks {
      if mark.symbol is :note(note) and side_outside(range, note.pitch) is some(side) {
        found.push(Flag { bar: at + 1, pitch: note.pitch, side, range })
      }
    }
  }

  found
}
