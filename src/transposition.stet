// The new transposition, which keeps the spelling.
import ./intervals { Interval }
import ./keys { Tonality }
import ./pitches
import ./scores { Chord, Item, Note, Part, Score, Symbol }
import ./ties

// Each note keeps its place, its length and its tie, and sounds `semitones` higher.
spec fn notes_move_by(from: [Item], to: [Item], semitones: Int) -> Bool {
  from.size == to.size and every at, item in from {
    if item.symbol is :note(a) {
      to[at].symbol is :note(b)
        and b.pitch.sound() == a.pitch.sound() + semitones
        and b.length == a.length
        and b.is_tied == a.is_tied
    } else {
      to[at].symbol is not :note(_)
    }
  }
}

// Every symbol has moved by exactly this interval, and nothing else has changed.
spec fn items_are_apart(from: [Item], to: [Item], interval: Interval) -> Bool {
  from.size == to.size and every at, item in from {
    to[at].line == item.line
      and to[at].before == item.before
      and symbols_are_apart(item.symbol, to[at].symbol, interval)
  }
}

spec fn symbols_are_apart(from: Symbol, to: Symbol, interval: Interval) -> Bool {
  match from {
    :note(a) => to is :note(b)
      and pitches.are_apart(a.pitch, b.pitch, interval)
      and a.length == b.length
      and a.is_tied == b.is_tied
    :chord(a) => to is :chord(b)
      and pitches.names_are_apart(a.root, b.root, interval)
      and a.quality == b.quality
      and (a.bass is none) == (b.bass is none)
      and if a.bass is some(low) and b.bass is some(high) {
        pitches.names_are_apart(low, high, interval)
      }
    :key(a) => to is :key(b)
      and pitches.names_are_apart(a.tonic, b.tonic, interval)
      and a.is_minor == b.is_minor
    :rest(_) | :barline => to == from
  }
}

// `accepted` lists the simpler keys that the arranger will take in place of their equivalents.
pub fn transpose(score: Score, interval: Interval, accepted: [Tonality] = []) -> Score {
  claim result.parts.size == score.parts.size and result.ending == score.ending
  claim every at, part in score.parts {
    result.parts[at].name == part.name and result.parts[at].range == part.range
  }

  claim every at, part in score.parts {
    if accepted.is_empty() {
      items_are_apart(part.items, result.parts[at].items, interval)
    }
  }

  claim every at, part in score.parts {
    notes_move_by(part.items, result.parts[at].items, interval.semitones)
  }

  claim every at, part in score.parts {
    if ties.share_spelling(part.items) { ties.share_spelling(result.parts[at].items) }
  }

  var parts = List<Part>()
  for part in score.parts {
    parts.push(Part { ..part, items: transpose_items(part.items, interval, accepted) })
  }

  Score { ..score, parts }
}

pub proof fn up_and_back_restores_the_score(
  start: Score,
  there: Score,
  back: Score,
  up: Interval,
  down: Interval,
) {
  require down == up.reversed(), there == transpose(start, up), back == transpose(there, down)
  claim back == start

  prove every at, part in start.parts { back.parts[at] == part } by {
    items_come_back(part.items, there.parts[at].items, back.parts[at].items, up, down)
  }
}

proof fn items_come_back(start: [Item], there: [Item], back: [Item], up: Interval, down: Interval) {
  require down.letters == -up.letters and down.semitones == -up.semitones
  require items_are_apart(start, there, up) and items_are_apart(there, back, down)
  claim back == start
}

// A section runs from one key change to the next, and all of it moves by one interval. But the end
// of a tie moves as its start did, even if a new section began between them.
fn transpose_items(items: [Item], interval: Interval, accepted: [Tonality]) -> List<Item> {
  claim notes_move_by(items, result, interval.semitones)
  claim if ties.share_spelling(items) { ties.share_spelling(result) }
  claim if accepted.is_empty() { items_are_apart(items, result, interval) }

  var moved = List<Item>(), of_section = interval, of_open_tie: Interval? = none
  for at, item in items {
    invariant notes_move_by(items[..at], moved, interval.semitones)
    invariant of_section.semitones == interval.semitones
    invariant if of_open_tie is some(held) { held.semitones == interval.semitones }
    invariant if ties.share_spelling(items) { ties.share_spelling(moved) }
    invariant if ties.note_before(moved, at) is some(start) and start.is_tied {
      of_open_tie is some(held)
        and ties.note_before(items, at) is some(original)
        and original.is_tied
        and pitches.are_apart(original.pitch, start.pitch, held)
    }

    invariant if accepted.is_empty() {
      of_section == interval
        and (of_open_tie else interval) == interval
        and items_are_apart(items[..at], moved, interval)
    }

    if item.symbol is :key(key) { of_section = section_interval(key, interval, accepted) }

    var of_item = of_section
    if item.symbol is :note(note) {
      of_item = of_open_tie else of_section
      of_open_tie = if note.is_tied { of_item } else { none }
    }

    moved.push(Item { ..item, symbol: move_symbol(item.symbol, of_item) })
  }

  moved
}

fn section_interval(key: Tonality, interval: Interval, accepted: [Tonality]) -> Interval {
  exact = key.moved(interval)
  if exact.simpler_equivalent() is some(simpler) and accepted.has(simpler) {
    return Interval { ..interval, letters: interval.letters + exact.letters_to_simplest() }
  }

  interval
}

fn move_symbol(symbol: Symbol, interval: Interval) -> Symbol {
  claim symbols_are_apart(symbol, result, interval)

  match symbol {
    :note(note) => :note(Note { ..note, pitch: note.pitch.moved(interval) })
    :chord(chord) => :chord(Chord {
      ..chord,
      root: chord.root.moved(interval),
      bass: chord.bass.map(bass => bass.moved(interval)),
    })
    :key(key) => :key(key.moved(interval))
    :rest(_) | :barline => symbol
  }
}
