// The new transposition, which keeps the spelling.
part proofs/transposition

import ./intervals { Interval }
import ./keys { Tonality }
import ./scores { Chord, Item, Note, Part, Score, Symbol, key_before }
import ./ties

// Every symbol has moved as its own section's key has, and nothing else has changed.
pub spec fn items_follow_keys(
  from: [Item],
  to: [Item],
  interval: Interval,
  accepted: [Tonality],
) -> Bool {
  from.size == to.size and every at, item in from {
    is_moved(item, to[at], interval.semitones, fifths_for(section_of(from, at), interval, accepted))
  }
}

// The key whose section a symbol is spelled in. For a tied note, that's where its tie started.
spec fn section_of(items: [Item], at: Int) -> Tonality? {
  is_note = items.get(at)?.symbol is some(:note(_))
  if is_note and ties.open_tie(items, at) is some(start) { return key_before(items, start) }
  key_before(items, at + 1)
}

// How far a section moves along the line of fifths, which is also how far its signature does.
spec fn fifths_for(section: Tonality?, interval: Interval, accepted: [Tonality]) -> Int {
  if section is some(key) and is_replaced(key, interval, accepted) {
    return keys.simplest_signature(key.signs() + interval.fifths()) - key.signs()
  }

  interval.fifths()
}

// The interval takes this key beyond six signs, and its simpler equivalent has been accepted.
spec fn is_replaced(key: Tonality, interval: Interval, accepted: [Tonality]) -> Bool {
  exact = key.signs() + interval.fifths()
  not -6 <= exact <= 6 and any simpler in accepted {
    simpler.is_minor == key.is_minor and simpler.signs() == keys.simplest_signature(exact)
  }
}

// `semitones` settles how the symbol sounds, and `fifths` how it's spelled.
spec fn is_moved(from: Item, to: Item, semitones: Int, fifths: Int) -> Bool {
  to.line == from.line
    and to.before == from.before
    and symbols_are_apart(from.symbol, to.symbol, semitones, fifths)
}

spec fn symbols_are_apart(from: Symbol, to: Symbol, semitones: Int, fifths: Int) -> Bool {
  match from {
    :note(a) => to is :note(b)
      and b.pitch.height() == a.pitch.height() + semitones
      and b.pitch.spelling.fifths() == a.pitch.spelling.fifths() + fifths
      and a.length == b.length
      and a.is_tied == b.is_tied
    :chord(a) => to is :chord(b)
      and b.root.fifths() == a.root.fifths() + fifths
      and a.quality == b.quality
      and (a.bass is none) == (b.bass is none)
      and if a.bass is some(low) and b.bass is some(high) { high.fifths() == low.fifths() + fifths }
    :key(a) =>
      to is :key(b) and b.tonic.fifths() == a.tonic.fifths() + fifths and a.is_minor == b.is_minor
    :rest(_) | :no_chord | :time(_) | :barline => to == from
  }
}

// `accepted` lists the simpler keys that the arranger will take in place of their equivalents.
pub fn transpose(score: Score, interval: Interval, accepted: [Tonality] = []) -> Score {
  claim result.parts.size == score.parts.size and result.ending == score.ending
  claim every at, part in score.parts {
    result.parts[at].line == part.line
      and result.parts[at].name == part.name
      and result.parts[at].range == part.range
      and result.parts[at].clef == part.clef
  }

  claim every at, part in score.parts {
    items_follow_keys(part.items, result.parts[at].items, interval, accepted)
  }

  claim every at, part in score.parts {
    if ties.share_spelling(part.items) { ties.share_spelling(result.parts[at].items) }
  }

  var parts = List<Part>()
  for part in score.parts {
    parts.push(Part { ..part, items: transpose_items(part.items, interval, accepted) })
  }

  Score { ..score, parts }
}

pub proof fn up_and_back_restores_the_score(
  start: Score,
  there: Score,
  back: Score,
  up: Interval,
  down: Interval,
) {
  require down == up.reversed(), there == transpose(start, up), back == transpose(there, down)
  claim back == start

  prove every at, part in start.parts { back.parts[at] == part } by {
    items_come_back(part.items, there.parts[at].items, back.parts[at].items, up, down)
  }
}

// A symbol whose own section's key isn't replaced comes out as if no key had been accepted.
pub proof fn accepting_leaves_other_sections_alone(
  start: Score,
  exact: Score,
  simpler: Score,
  interval: Interval,
  accepted: [Tonality],
) {
  require exact == transpose(start, interval), simpler == transpose(start, interval, accepted)
  claim every index, part in start.parts {
    every at in 0..part.items.size {
      (section_of(part.items, at) is some(key) and is_replaced(key, interval, accepted))
        or simpler.parts[index].items[at] == exact.parts[index].items[at]
    }
  }
}

// A section runs from one key change to the next, and all of it moves by one interval. But the end
// of a tie moves as its start did, even if a new section began between them.
fn transpose_items(items: [Item], interval: Interval, accepted: [Tonality]) -> List<Item> {
  claim items_follow_keys(items, result, interval, accepted)
  claim if ties.share_spelling(items) { ties.share_spelling(result) } by {
    ties_stay_whole(items, result, interval, accepted)
  }

  var moved = List<Item>(), of_section = interval, of_open_tie: Interval? = none
  for at, item in items {
    // `of_section` is the interval for the key in force.
    invariant is_interval_for(of_section, key_before(items, at), interval, accepted)

    // While a tie is open, `of_open_tie` is the interval for the key that it started in.
    invariant (of_open_tie is none) == (ties.open_tie(items, at) is none)
    invariant if of_open_tie is some(held) and ties.open_tie(items, at) is some(start) {
      is_interval_for(held, key_before(items, start), interval, accepted)
    }

    // The symbols so far have followed their keys.
    invariant every done in 0..at {
      fifths = fifths_for(section_of(items, done), interval, accepted)
      is_moved(items[done], moved[done], interval.semitones, fifths)
    }

    if item.symbol is :key(key) { of_section = section_interval(key, interval, accepted) }

    var of_item = of_section
    if item.symbol is :note(note) {
      of_item = of_open_tie else of_section
      of_open_tie = if note.is_tied { of_item } else { none }
    }

    moved.push(Item { ..item, symbol: move_symbol(item.symbol, of_item) })
  }

  moved
}

fn section_interval(key: Tonality, interval: Interval, accepted: [Tonality]) -> Interval {
  claim result.semitones == interval.semitones
  claim result.fifths() == fifths_for(key, interval, accepted)

  exact = key.moved(interval)
  if exact.simpler_equivalent() is some(simpler) and accepted.has(simpler) {
    return Interval { ..interval, letters: interval.letters + exact.letters_to_simplest() }
  }

  interval
}

fn move_symbol(symbol: Symbol, interval: Interval) -> Symbol {
  claim symbols_are_apart(symbol, result, interval.semitones, interval.fifths())

  match symbol {
    :note(note) => :note(Note { ..note, pitch: note.pitch.moved(interval) })
    :chord(chord) => :chord(Chord {
      ..chord,
      root: chord.root.moved(interval),
      bass: chord.bass.map(bass => bass.moved(interval)),
    })
    :key(key) => :key(key.moved(interval))
    :rest(_) | :no_chord | :time(_) | :barline => symbol
  }
}
