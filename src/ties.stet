// The rule that tied notes share one spelling.
import ./scores { Item, Mistake, Note }

// A tied note is spelled like the next note, whatever else stands between them.
pub spec fn share_spelling(items: [Item]) -> Bool {
  every at, item in items {
    if item.symbol is :note(end) and note_before(items, at) is some(start) and start.is_tied {
      start.pitch == end.pitch
    }
  }
}

pub spec fn note_before(items: [Item], at: Int) -> Note? {
  if at <= 0 or at > items.size { return none }
  if items[at - 1].symbol is :note(note) { note } else { note_before(items, at - 1) }
}

// If a tie is open after the first `at` items, this is where the first of its notes stands.
pub spec fn open_tie(items: [Item], at: Int) -> Int? {
  if at <= 0 or at > items.size { return none }
  :note(note) = items[at - 1].symbol else return open_tie(items, at - 1)
  if note.is_tied { open_tie(items, at - 1) else (at - 1) } else { none }
}

// The old reader only checks that a tie's two ends sound alike. If they're spelled differently,
// we can't choose one without losing the original, so the arranger has to.
pub fn check_spelling(items: [Item]) {
  claim succeeds == share_spelling(items)

  var previous: Note? = none
  for at, item in items {
    invariant previous == note_before(items, at)

    :note(note) = item.symbol else continue
    if previous is some(start) and start.is_tied and start.pitch != note.pitch {
      reason = "{start.pitch} is tied to {note.pitch}, so spell them alike"
      fail Mistake { line: item.line, reason }
    }

    previous = note
  }
}
