// A note list as the old reader understands it. A Score prints just as it was written.
import printf
import ./keys { Tonality }
import ./pitches { Pitch, Spelling }

// `is_tied` joins this note to the next one. Lengths never change, so they stay as text.
pub data Note { pitch: Pitch, length: Text, is_tied: Bool }
pub data Chord { root: Spelling, quality: Text, bass: Spelling? }

pub type Beats = Int where 1 <= it <= 32
pub type BeatType = Int where it is 1 | 2 | 4 | 8 | 16 | 32
pub data TimeSignature { beats: Beats, beat_type: BeatType }

pub type Symbol =
  | note(Note)
  | rest(length: Text)
  | chord(Chord)
  | no_chord
  | key(Tonality)
  | time(TimeSignature)
  | barline

// `before` is all the text since the last symbol: spaces, comments and headings.
pub data Item { line: Int, before: Text, symbol: Symbol }

pub data InstrumentRange { lowest: Pitch, highest: Pitch }
pub type Clef = treble | alto | bass
pub data Part { line: Int, name: Text, range: InstrumentRange?, clef: Clef, items: List<Item> }

// `ending` is the text after the last symbol.
pub data Score { parts: List<Part>, ending: Text }

// Something in a note list that the arranger has to mend.
pub data Mistake { line: Int, reason: Text }

// The key that's in force after the first `at` items.
pub spec fn key_before(items: [Item], at: Int) -> Tonality? {
  if at <= 0 or at > items.size { return none }
  if items[at - 1].symbol is :key(key) { key } else { key_before(items, at - 1) }
}

// A chord symbol counts as music, since a guitar's part may have nothing else.
pub fn Symbol.is_music(self) -> Bool {
  match self {
    :note(_) | :rest(_) | :chord(_) | :no_chord => true
    :key(_) | :time(_) | :barline => false
  }
}

pub fn Part.has_music(self) -> Bool { @items.any(item => item.symbol.is_music()) }

// Returns the part's name in a form that's safe to show on a terminal.
pub fn Part.title(self) -> Text { printf.replace_control_chars(@name) }

// No two parts are printed under the same name.
pub spec fn titles_differ(parts: [Part]) -> Bool {
  every second, part in parts {
    every first in 0..second { parts[first].title() != part.title() }
  }
}

// The reader refuses a name that's repeated exactly, before it looks at what that part lacks. But
// names that differ only in their control characters are printed alike too.
pub fn check_titles(parts: [Part]) {
  claim succeeds == titles_differ(parts)

  var titles = Set<Text>()
  for at, part in parts {
    invariant every seen: Text {
      titles.has(seen) == any earlier in 0..at { parts[earlier].title() == seen }
    }

    title = part.title()
    if titles.has(title) {
      fail Mistake { line: part.line, reason: "there's already a part of that name" }
    }

    titles.add(title)
  }
}

pub InstrumentRange is Shown {
  fn text(self) -> Text { "{@lowest} to {@highest}" }
}

pub Note is Shown {
  fn text(self) -> Text { "{@pitch}/{@length}{if @is_tied { "~" } else { "" }}" }
}

pub Chord is Shown {
  fn text(self) -> Text {
    if @bass is some(bass) { "[{@root}{@quality}/{bass}]" } else { "[{@root}{@quality}]" }
  }
}

pub TimeSignature is Shown {
  fn text(self) -> Text { "{@beats}/{@beat_type}" }
}

pub Symbol is Shown {
  fn text(self) -> Text {
    match self {
      :note(note) => "{note}"
      :rest(length) => "r/{length}"
      :chord(chord) => "{chord}"
      :no_chord => "[N.C.]"
      :key(key) => "{key}"
      :time(time) => "{time}"
      :barline => "|"
    }
  }
}

pub Score is Shown {
  fn text(self) -> Text {
    var text = ""
    for part in @parts {
      for item in part.items { text.add("{item.before}{item.symbol}") }
    }

    text + @ending
  }
}
