// Finds the notes that an instrument can't play.
part proofs/ranges

import ./accidentals { Mark }
import ./pages
import ./pitches { Pitch }
import ./scores { InstrumentRange, Item, Part, Symbol }

pub type Side = below | above
pub data Flag { bar: Int, pitch: Pitch, side: Side, range: InstrumentRange }

pub Flag is Shown {
  fn text(self) -> Text { "bar {@bar}: {@pitch} is {@side.name} the range {@range}" }
}

// This goes by sound, so a violin can play F##3, which is its open G.
fn side_outside(range: InstrumentRange, pitch: Pitch) -> Side? {
  if pitch.sound() < range.lowest.sound() { return :below }
  if pitch.sound() > range.highest.sound() { return :above }
  none
}

// The symbol's pitch, if it's a note that the instrument can't play.
spec fn unplayable(symbol: Symbol, range: InstrumentRange) -> [Pitch] {
  :note(note) = symbol else return []
  if range.lowest.height() <= note.pitch.height() <= range.highest.height() { return [] }
  [note.pitch]
}

spec fn unplayable_marks(marks: [Mark], range: InstrumentRange) -> [Pitch] {
  marks.flat_map(mark => unplayable(mark.symbol, range))
}

spec fn unplayable_items(items: [Item], range: InstrumentRange) -> [Pitch] {
  items.flat_map(item => unplayable(item.symbol, range))
}

pub fn flags(part: Part) -> List<Flag> {
  // There's one flag for each note outside the range, in order, and no other.
  claim if part.range is some(range) {
    result.map(flag => flag.pitch) == unplayable_items(part.items, range)
  }

  claim every item in part.items {
    if part.range is some(range) and item.symbol is :note(note) {
      range.lowest.height() <= note.pitch.height() <= range.highest.height()
        or any flag in result { flag.pitch == note.pitch }
    }
  }

  claim every flag in result {
    part.range == flag.range
      and (flag.side is :below) == (flag.pitch.height() < flag.range.lowest.height())
  }

  range = part.range else return []
  bars = pages.lay_out(part.items)
  prove unplayable_marks(pages.marks_in(bars), range) == unplayable_items(part.items, range) by {
    barlines_are_playable(part.items, accidentals.mark_accidentals(part.items), range)
  }

  var found = List<Flag>()
  for at, bar in bars {
    // The flags so far are those of the bars that are done.
    invariant found.map(flag => flag.pitch) == unplayable_marks(pages.marks_in(bars[..at]), range)

    for done, mark in bar.marks {
      invariant found.map(flag => flag.pitch)
        == unplayable_marks(pages.marks_in(bars[..at]), range)
          + unplayable_marks(bar.marks[..done], range)

      if mark.symbol is :note(note) and side_outside(range, note.pitch) is some(side) {
        found.push(Flag { bar: at + 1, pitch: note.pitch, side, range })
      }
    }
  }

  found
}
