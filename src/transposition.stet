// The new transposition, which keeps the spelling.
import ./intervals { Interval }
import ./scores { Chord, Item, Note, Part, Score, Symbol }

pub fn transpose(score: Score, interval: Interval) -> Score {
  parts = score.parts.map(part => Part { ..part, items: transpose_items(part.items, interval) })
  Score { ..score, parts }
}

fn transpose_items(items: [Item], interval: Interval) -> List<Item> {
  items.map(item => Item { ..item, symbol: move_symbol(item.symbol, interval) })
}

fn move_symbol(symbol: Symbol, interval: Interval) -> Symbol {
  match symbol {
    :note(note) => :note(Note { ..note, pitch: note.pitch.moved(interval) })
    :chord(chord) => :chord(Chord {
      ..chord,
      root: chord.root.moved(interval),
      bass: chord.bass.map(bass => bass.moved(interval)),
    })
    :key(key) => :key(key.moved(interval))
    :rest(_) | :barline => symbol
  }
}
