// The new transposition, which keeps the spelling.
import ./intervals { Interval }
import ./keys { Tonality }
import ./scores { Chord, Item, Note, Part, Score, Symbol }

// `accepted` lists the simpler keys that the arranger will take in place of their equivalents.
pub fn transpose(score: Score, interval: Interval, accepted: [Tonality] = []) -> Score {
  var parts = List<Part>()
  for part in score.parts {
    parts.push(Part { ..part, items: transpose_items(part.items, interval, accepted) })
  }

  Score { ..score, parts }
}

// A section runs from one key change to the next, and all of it moves by one interval. But the end
// of a tie moves as its start did, even if a new section began between them.
fn transpose_items(items: [Item], interval: Interval, accepted: [Tonality]) -> List<Item> {
  var moved = List<Item>(), of_section = interval, of_open_tie: Interval? = none
  for item in items {
    if item.symbol is :key(key) { of_section = section_interval(key, interval, accepted) }

    var of_item = of_section
    if item.symbol is :note(note) {
      of_item = of_open_tie else of_section
      of_open_tie = if note.is_tied { of_item } else { none }
    }

    moved.push(Item { ..item, symbol: move_symbol(item.symbol, of_item) })
  }

  moved
}

fn section_interval(key: Tonality, interval: Interval, accepted: [Tonality]) -> Interval {
  exact = key.moved(interval)
  if exact.simpler_equivalent() is some(simpler) and accepted.has(simpler) {
    return Interval { ..interval, letters: interval.letters + exact.letters_to_simplest() }
  }

  interval
}

fn move_symbol(symbol: Symbol, interval: Interval) -> Symbol {
  match symbol {
    :note(note) => :note(Note { ..note, pitch: note.pitch.moved(interval) })
    :chord(chord) => :chord(Chord {
      ..chord,
      root: chord.root.moved(interval),
      bass: chord.bass.map(bass => bass.moved(interval)),
    })
    :key(key) => :key(key.moved(interval))
    :rest(_) | :barline => symbol
  }
}
