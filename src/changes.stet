// Which keys and times the export has, and where. The measures and the accidentals both go by this.
import ./keys { Tonality }
import ./scores { Symbol, TimeSignature }

pub data Change { key: Tonality? = none, time: TimeSignature? = none }

// Returns the change that's exported just before this symbol. Keys and times wait in `pending` for
// the next music, even over a barline. So of several in a row, only the last of each is exported.
pub fn due_before(symbol: Symbol, edit pending: Change) -> Change? {
  if symbol is :key(key) { pending.key = key }
  if symbol is :time(time) { pending.time = time }

  is_due = symbol.is_music() and (pending.key is not none or pending.time is not none)
  if is_due { replace(edit pending, Change {}) } else { none }
}
