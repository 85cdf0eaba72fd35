// A part as its player sees it: in bars, with only the accidentals that are needed.
import ./keys { Tonality }
import ./pitches { Spelling }
import ./scores { Item, Note, Symbol }

pub data Mark { symbol: Symbol, has_accidental: Bool }
pub data Bar { marks: List<Mark> = [] }

// What a player keeps in mind while reading.
type Staff {
  key: Tonality = Tonality { tonic: Spelling { letter: :c } },
  // The lines and spaces where this bar overrides the key signature.
  overrides: Map<Int, InForce> = Map(),
  is_in_tie: Bool = false,
}

// Players disagree on whether an accidental that's tied into a bar lasts through it. That leaves
// its line in doubt, so the next note there gets a sign either way.
type InForce = sharps(Int) | in_doubt

// Returns true if the note needs an accidental.
fn Staff.place(edit self, note: Note) -> Bool {
  position = note.pitch.staff_position()
  spelling = note.pitch.spelling
  in_force = @overrides.get(position) else InForce.sharps(@key.sharps_on(spelling.letter))
  is_held = replace(edit @is_in_tie, note.is_tied)
  if in_force == :sharps(spelling.sharps) { return false }

  @overrides[position] = if is_held { :in_doubt } else { :sharps(spelling.sharps) }
  not is_held
}

pub fn lay_out(items: [Item]) -> List<Bar> {
  var bars = List<Bar>(), bar = Bar {}, staff = Staff {}, has_music = false
  for item in items {
    var has_accidental = false
    match item.symbol {
      :note(note) => has_accidental = staff.place(note)
      :key(key) => staff = Staff { key, is_in_tie: staff.is_in_tie }
      :barline => staff.overrides.clear()
      :chord(_) | :rest(_) => {}
    }

    // An opening or doubled barline doesn't make a bar, or the bar numbers would be off.
    if item.symbol is not :barline {
      bar.marks.push(Mark { symbol: item.symbol, has_accidental })
      if item.symbol is :note(_) | :rest(_) { has_music = true }
    } else if has_music {
      bars.push(replace(edit bar, Bar {}))
      has_music = false
    }
  }

  if not bar.marks.is_empty() { bars.push(bar) }
  bars
}

fn accidental(sharps: Int) -> Text {
  if sharps == 0 { "♮" } else if sharps > 0 { "♯".repeat(sharps) } else { "♭".repeat(-sharps) }
}

// A sign goes before its note, as on a staff. That also keeps a page from being taken for a note
// list, where every note names its own sharps and flats.
pub Mark is Shown {
  fn text(self) -> Text {
    match @symbol {
      :note(note) => {
        spelling = note.pitch.spelling
        var head = copy note
        head.pitch.spelling.sharps = 0
        if @has_accidental { "{accidental(spelling.sharps)}{head}" } else { "{head}" }
      }
      :key(key) => {
        signs = key.signature()
        if signs == 0 { "({key})" } else { "({key} {signs.abs()}{accidental(signs.sign())})" }
      }
      :chord(_) | :rest(_) | :barline => "{@symbol}"
    }
  }
}

pub Bar is Shown {
  fn text(self) -> Text { @marks.map(mark => "{mark}").join(" ") }
}
