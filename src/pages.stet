// A part as its player sees it: in bars, with only the accidentals that are needed.
import ./keys { Tonality }
import ./pitches { Spelling }
import ./players { Edition }
import ./scores { Item, Note, Symbol }
import ./ties

// `is_in_tie` says that the last note before this symbol is tied to the next.
pub data Mark { symbol: Symbol, has_accidental: Bool, is_in_tie: Bool }
pub data Bar { marks: List<Mark> = [] }

// What a player keeps in mind while reading.
type Staff {
  key: Tonality = Tonality { tonic: Spelling { letter: :c } },
  // The lines and spaces where this bar overrides the key signature.
  overrides: Map<Int, InForce> = Map(),
  is_in_tie: Bool = false,
}

// Players disagree on whether an accidental that's tied into a bar lasts through it. That leaves
// its line in doubt, so the next note there gets a sign either way.
type InForce = sharps(Int) | in_doubt

// Returns true if the note needs an accidental.
fn Staff.place(edit self, note: Note) -> Bool {
  position = note.pitch.staff_position()
  spelling = note.pitch.spelling
  in_force = @overrides.get(position) else InForce.sharps(@key.sharps_on(spelling.letter))
  is_held = replace(edit @is_in_tie, note.is_tied)
  if in_force == :sharps(spelling.sharps) { return false }

  @overrides[position] = if is_held { :in_doubt } else { :sharps(spelling.sharps) }
  not is_held
}

// Returns true if the symbol needs an accidental.
fn Staff.read(edit self, symbol: Symbol) -> Bool {
  match symbol {
    :note(note) => return @place(note)
    :key(key) => {
      // A staff shows nothing for a key with the same signature.
      if key.signature() != @key.signature() { @overrides.clear() }
      @key = key
    }
    :barline => @overrides.clear()
    :chord(_) | :no_chord | :rest(_) | :time(_) => {}
  }

  false
}

// The staff has in mind what this edition's players do, once they've read these marks.
spec fn Staff.follows_players(self, items: [Item], marks: [Mark], edition: Edition) -> Bool {
  @key.signs() == players.signs_shown(items, marks.size, edition)
    and @is_in_tie == players.is_held(items, marks.size)
    and if ties.share_spelling(items) {
      every line: Int { @knows_line(items, marks, line, edition) }
    }
}

// The staff knows what every player assumes on this line, or else that they disagree.
spec fn Staff.knows_line(self, items: [Item], marks: [Mark], line: Int, edition: Edition) -> Bool {
  kept = players.sharps_assumed(items, marks, marks.size, line, edition, :keeps_tied_sign)
  forgotten = players.sharps_assumed(items, marks, marks.size, line, edition, :forgets_tied_sign)
  match @overrides.get(line) {
    none => kept == forgotten and kept == players.signature_on(@key.signs(), line)
    some(:sharps(sharps)) => kept == forgotten and kept == sharps
    some(:in_doubt) => kept != forgotten
      and if ties.note_before(items, marks.size) is some(last) and last.pitch.line() == line {
        kept == last.pitch.spelling.sharps
      }
  }
}

pub fn lay_out(items: [Item]) -> List<Bar> {
  claim marks_in(result) == without_barlines(mark_accidentals(items))

  // Only a part with no music at all can have a bar of nothing but keys and times.
  claim result.size == 1 or every bar in result { has_more_than_signatures(bar) }

  into_bars(mark_accidentals(items))
}

pub spec fn marks_in(bars: [Bar]) -> [Mark] { bars.flat_map(bar => bar.marks) }

spec fn has_more_than_signatures(bar: Bar) -> Bool {
  any mark in bar.marks { mark.symbol is not :key(_) | :time(_) }
}

pub spec fn without_barlines(marks: [Mark]) -> [Mark] {
  marks.filter(mark => mark.symbol is not :barline)
}

pub fn mark_accidentals(items: [Item]) -> List<Mark> {
  claim result.size == items.size and every at, item in items { result[at].symbol == item.symbol }
  claim every at, mark in result { mark.is_in_tie == players.is_held(items, at) }
  claim if ties.share_spelling(items) { players.has_just_the_needed_signs(items, result) }

  // The page and the export have the same accidentals, so a note gets one if either needs it.
  var marks = List<Mark>(), page = Staff {}, export = Staff {}
  for at, item in items {
    invariant marks.size == at and every done in 0..at { marks[done].symbol == items[done].symbol }
    invariant every done, mark in marks { mark.is_in_tie == players.is_held(items, done) }
    invariant page.follows_players(items, marks, :page)
    invariant export.follows_players(items, marks, :export)
    invariant if ties.share_spelling(items) {
      every done in 0..at {
        marks[done].has_accidental == players.needs_sign(items, marks, done)
      }
    }

    is_in_tie = page.is_in_tie
    is_needed_on_page = page.read(item.symbol)
    is_needed_in_export = not is_replaced_key(items, at) and export.read(item.symbol)
    has_accidental = is_needed_on_page or is_needed_in_export
    marks.push(Mark { symbol: item.symbol, has_accidental, is_in_tie })
  }

  marks
}

// Of several keys in a row, only the last is exported.
fn is_replaced_key(items: [Item], at: Int) -> Bool {
  items[at].symbol is :key(_) and items.get(at + 1)?.symbol is some(:key(_))
}

fn into_bars(take marks: List<Mark>) -> List<Bar> {
  claim marks_in(result) == without_barlines(old marks)
  claim result.size == 1 or every bar in result { has_more_than_signatures(bar) }

  var bars = List<Bar>(), bar = Bar {}, has_music = false
  for at, mark in take marks {
    invariant marks_in(bars) + bar.marks == without_barlines((old marks)[..at])
    invariant every done in bars { has_more_than_signatures(done) }
    invariant if has_music { has_more_than_signatures(bar) }

    // An opening or doubled barline doesn't make a bar, or the bar numbers would be off.
    if mark.symbol is not :barline {
      if mark.symbol.is_music() { has_music = true }
      bar.marks.push(mark)
    } else if has_music {
      bars.push(replace(edit bar, Bar {}))
      has_music = false
    }
  }

  // Keys and times that no music follows go at the end of the last bar, if there is one.
  if not has_music and not bars.is_empty() {
    bars[bars.size - 1].marks.append(bar.marks)
  } else if not bar.marks.is_empty() {
    bars.push(bar)
  }

  bars
}

fn accidental(sharps: Int) -> Text {
  if sharps == 0 { "♮" } else if sharps > 0 { "♯".repeat(sharps) } else { "♭".repeat(-sharps) }
}

// A sign goes before its note, as on a staff. That also keeps a page from being taken for a note
// list, where every note names its own sharps and flats.
pub Mark is Shown {
  fn text(self) -> Text {
    match @symbol {
      :note(note) => {
        spelling = note.pitch.spelling
        var head = copy note
        head.pitch.spelling.sharps = 0
        if @has_accidental { "{accidental(spelling.sharps)}{head}" } else { "{head}" }
      }
      :key(key) => {
        signs = key.signature()
        if signs == 0 { "({key})" } else { "({key} {signs.abs()}{accidental(signs.sign())})" }
      }
      :chord(_) | :no_chord | :rest(_) | :time(_) | :barline => "{@symbol}"
    }
  }
}

pub Bar is Shown {
  fn text(self) -> Text { @marks.map(mark => "{mark}").join(" ") }
}
