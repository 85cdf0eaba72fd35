// A page's bar as it's exported: a row of notes and rests, each with what's written before it.
import ./accidentals { Mark }
import ./changes { Change }
import ./counts { Count }
import ./keys { Tonality }
import ./lengths { Length }
import ./pages { Bar }
import ./pitches { Spelling }
import ./scores { Chord, Note, Symbol, TimeSignature }

pub type Measure { pub readonly count: Count, pub readonly events: List<Event> }
  // What's written lasts just as long as was counted.
  claim @count.duration == span_of_events(@events)

pub data Event { signs: List<Sign>, sound: Sound }

pub type Sign = change(Change) | chord(Chord) | no_chord

pub type Sound = note(WrittenNote, Length) | rest(Length) | bar_rest(TimeSignature)
pub data WrittenNote { note: Note, has_accidental: Bool, ends_tie: Bool }

// MusicXML has no accidental beyond a triple flat or sharp, so Measure.of refuses any other.
pub type WritableSharps = Int where -3 <= it <= 3

// Why a bar can't be exported.
pub data Flaw { reason: Text }

pub fn Sound.duration(self) -> Int {
  match self {
    :note(_, length) | :rest(length) => length.duration()
    :bar_rest(time) => lengths.full_bar(time)
  }
}

// How long it takes to play the notes and rests that are written.
pub spec fn Measure.span(self) -> Int { span_of_events(@events) }

spec fn span_of_events(events: [Event]) -> Int { events.sum(event => event.sound.duration()) }

pub spec fn notes_of_events(events: [Event]) -> [WrittenNote] {
  events.flat_map(event => if event.sound is :note(written, _) { [written] } else { [] })
}

pub spec fn notes_of_marks(marks: [Mark]) -> [WrittenNote] { marks.flat_map(note_of_mark) }

spec fn note_of_mark(mark: Mark) -> [WrittenNote] {
  :note(note) = mark.symbol else return []
  [WrittenNote { note, has_accidental: mark.has_accidental, ends_tie: mark.is_in_tie }]
}

// Each note lasts for the length that the note list gives it.
pub spec fn keep_their_lengths(events: [Event]) -> Bool {
  every event in events {
    if event.sound is :note(written, length) { Length.parse(written.note.length) == length }
  }
}

// `pending` carries a key that stands just before a barline into the next bar.
pub fn Measure.of(bar: Bar, counted: Count?, edit pending: Change) -> Measure {
  proved require if counted is some(count) { count.duration == counts.span_of(bar, count.time) }
  claim if succeeds { counted == result.count }
  claim if succeeds { notes_of_events(result.events) == notes_of_marks(bar.marks) }
  claim if succeeds { keep_their_lengths(result.events) }

  var events = List<Event>(), signs = List<Sign>()
  for at, mark in bar.marks {
    invariant notes_of_events(events) == notes_of_marks(bar.marks[..at])
    invariant span_of_events(events) == counts.total_length(bar.marks[..at])

    if changes.due_before(mark.symbol, edit pending) is some(change) {
      if change.key is some(key) { check_key(key) }
      signs.push(:change(change))
    }

    check_sharps(mark.symbol)
    check_octave(mark.symbol)
    match mark.symbol {
      :chord(chord) => signs.push(:chord(chord))
      :no_chord => signs.push(:no_chord)
      :note(note) =>
        events.push(Event { signs: replace(edit signs, []), sound: sound_of(note, mark) })
      :rest(length) =>
        events.push(Event { signs: replace(edit signs, []), sound: :rest(parse_length(length)) })
      :key(_) | :time(_) | :barline => {}
    }
  }

  // Its lengths have all been read, so if the bar couldn't be counted, that's for lack of a time.
  count = counted else fail Flaw { reason: "expected a time before it, as in 'time 2/4'" }
  if events.is_empty() {
    if bar.marks.any(mark => mark.is_in_tie) {
      fail Flaw { reason: "a tie passes over it, and it has no note" }
    }

    events.push(Event { signs, sound: :bar_rest(count.time) })
  } else if not signs.is_empty() {
    fail Flaw { reason: "a chord symbol follows its last note or rest" }
  }

  Measure { count, events }
}

fn sound_of(note: Note, mark: Mark) -> Sound {
  written = WrittenNote { note, has_accidental: mark.has_accidental, ends_tie: mark.is_in_tie }
  :note(written, parse_length(note.length))
}

fn parse_length(text: Str) -> Length {
  Length.parse(text) else fail Flaw { reason: "/{text} isn't a length that can be exported" }
}

fn check_key(key: Tonality) {
  if key.signature().abs() <= 7 { return }
  simpler = key.simpler_equivalent() else panic("a key of over six signs has a simpler one")
  fail Flaw { reason: "{key} has more than seven signs. To mend it, add --accept {simpler}" }
}

fn is_beyond_triple(spelling: Spelling) -> Bool { WritableSharps.of(spelling.sharps) is none }

fn check_sharps(symbol: Symbol) {
  has_too_many_signs = match symbol {
    :note(note) => is_beyond_triple(note.pitch.spelling)
    :chord(chord) =>
      is_beyond_triple(chord.root) or (chord.bass is some(bass) and is_beyond_triple(bass))
    :rest(_) | :no_chord | :key(_) | :time(_) | :barline => false
  }

  if has_too_many_signs {
    fail Flaw { reason: "{symbol} needs more than a triple sharp or flat" }
  }
}

// MusicXML's octaves start at 0, and a note list's at -1.
fn check_octave(symbol: Symbol) {
  if symbol is :note(note) and note.pitch.octave < 0 {
    fail Flaw { reason: "{symbol} is below octave 0" }
  }
}
