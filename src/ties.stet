// The rule that tied notes share one spelling.
import ./scores { Item, Mistake, Note }

// The old reader only checks that a tie's two ends sound alike. If they're spelled differently,
// we can't choose one without losing the original, so the arranger has to.
pub fn check_spelling(items: [Item]) {
  var previous: Note? = none
  for item in items {
    :note(note) = item.symbol else continue
    if previous is some(start) and start.is_tied and start.pitch != note.pitch {
      reason = "{start.pitch} is tied to {note.pitch}, so spell them alike"
      fail Mistake { line: item.line, reason }
    }

    previous = note
  }
}
