// Writes a page's bars as text.
import ./accidentals { Mark }
import ./pages { Bar }

pub fn bar_text(bar: Bar) -> Text { bar.marks.map(mark_text).join(" ") }

// A sign goes before its note, as on a staff. That also keeps a page from being taken for a note
// list, where every note names its own sharps and flats.
fn mark_text(mark: Mark) -> Text {
  match mark.symbol {
    :note(note) => {
      spelling = note.pitch.spelling
      var head = copy note
      head.pitch.spelling.sharps = 0
      if mark.has_accidental { "{accidental(spelling.sharps)}{head}" } else { "{head}" }
    }
    :key(key) => {
      signs = key.signature()
      if signs == 0 { "({key})" } else { "({key} {signs.abs()}{accidental(signs.sign())})" }
    }
    :chord(_) | :no_chord | :rest(_) | :time(_) | :barline => "{mark.symbol}"
  }
}

fn accidental(sharps: Int) -> Text {
  if sharps == 0 { "♮" } else if sharps > 0 { "♯".repeat(sharps) } else { "♭".repeat(-sharps) }
}
