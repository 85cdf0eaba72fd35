// A part as its player sees it: in bars, with only the accidentals that are needed.
import ./keys { Tonality }
import ./pitches { Spelling }
import ./players
import ./scores { Item, Note, Symbol }
import ./ties

// `is_in_tie` says that the last note before this symbol is tied to the next.
pub data Mark { symbol: Symbol, has_accidental: Bool, is_in_tie: Bool }
pub data Bar { marks: List<Mark> = [] }

// What a player keeps in mind while reading.
type Staff {
  key: Tonality = Tonality { tonic: Spelling { letter: :c } },
  // The lines and spaces where this bar overrides the key signature.
  overrides: Map<Int, InForce> = Map(),
  is_in_tie: Bool = false,
}

// Players disagree on whether an accidental that's tied into a bar lasts through it. That leaves
// its line in doubt, so the next note there gets a sign either way.
type InForce = sharps(Int) | in_doubt

// Returns true if the note needs an accidental.
fn Staff.place(edit self, note: Note) -> Bool {
  position = note.pitch.staff_position()
  spelling = note.pitch.spelling
  in_force = @overrides.get(position) else InForce.sharps(@key.sharps_on(spelling.letter))
  is_held = replace(edit @is_in_tie, note.is_tied)
  if in_force == :sharps(spelling.sharps) { return false }

  @overrides[position] = if is_held { :in_doubt } else { :sharps(spelling.sharps) }
  not is_held
}

// A key with the same signature shows nothing on a staff, so it leaves the bar's accidentals alone.
fn Staff.change_key(edit self, key: Tonality) {
  if key.signature() != @key.signature() { @overrides.clear() }
  @key = key
}

// The staff knows what every player assumes on this line, or else that they disagree.
spec fn Staff.follows_players(self, items: [Item], marks: [Mark], line: Int) -> Bool {
  kept = players.sharps_assumed(items, marks, marks.size, line, :page, :keeps_tied_sign)
  forgotten = players.sharps_assumed(items, marks, marks.size, line, :page, :forgets_tied_sign)
  match @overrides.get(line) {
    none => kept == forgotten and kept == players.signature_on(@key.signs(), line)
    some(:sharps(sharps)) => kept == forgotten and kept == sharps
    some(:in_doubt) => kept != forgotten
  }
}

pub fn lay_out(items: [Item]) -> List<Bar> {
  claim marks_in(result) == without_barlines(mark_accidentals(items))

  // Only a part with no music at all can have a bar of nothing but keys and times.
  claim result.size == 1 or every bar in result { has_more_than_signatures(bar) }

  into_bars(mark_accidentals(items))
}

pub spec fn marks_in(bars: [Bar]) -> [Mark] { bars.flat_map(bar => bar.marks) }

spec fn has_more_than_signatures(bar: Bar) -> Bool {
  any mark in bar.marks { mark.symbol is not :key(_) | :time(_) }
}

pub spec fn without_barlines(marks: [Mark]) -> [Mark] {
  marks.filter(mark => mark.symbol is not :barline)
}

pub fn mark_accidentals(items: [Item]) -> List<Mark> {
  claim result.size == items.size and every at, item in items { result[at].symbol == item.symbol }
  claim every at, mark in result { mark.is_in_tie == players.is_held(items, at) }
  claim if ties.share_spelling(items) { players.has_just_the_needed_signs(items, result) }

  var marks = List<Mark>(), staff = Staff {}
  for at, item in items {
    invariant marks.size == at and every done in 0..at { marks[done].symbol == items[done].symbol }
    invariant staff.key.signs() == players.signs_shown(items, at, :page)
    invariant staff.is_in_tie == players.is_held(items, at)
    invariant every done, mark in marks { mark.is_in_tie == players.is_held(items, done) }
    invariant if ties.share_spelling(items) {
      every line: Int { staff.follows_players(items, marks, line) }
    }

    invariant if ties.share_spelling(items) and ties.note_before(items, at) is some(last) {
      line = last.pitch.line()
      if staff.overrides.get(line) is some(:in_doubt) {
        players.sharps_assumed(items, marks, at, line, :page, :keeps_tied_sign)
          == last.pitch.spelling.sharps
      }
    }

    invariant if ties.share_spelling(items) {
      every done in 0..at {
        marks[done].has_accidental == players.needs_sign(items, marks, done)
      }
    }

    is_in_tie = staff.is_in_tie
    var has_accidental = false
    match item.symbol {
      :note(note) => has_accidental = staff.place(note)
      :key(key) => staff.change_key(key)
      :barline => staff.overrides.clear()
      :chord(_) | :no_chord | :rest(_) | :time(_) => {}
    }

    marks.push(Mark { symbol: item.symbol, has_accidental, is_in_tie })
  }

  marks
}

fn into_bars(take marks: List<Mark>) -> List<Bar> {
  claim marks_in(result) == without_barlines(old marks)
  claim result.size == 1 or every bar in result { has_more_than_signatures(bar) }

  var bars = List<Bar>(), bar = Bar {}, has_music = false
  for at, mark in take marks {
    invariant marks_in(bars) + bar.marks == without_barlines((old marks)[..at])
    invariant every done in bars { has_more_than_signatures(done) }
    invariant if has_music { has_more_than_signatures(bar) }

    // An opening or doubled barline doesn't make a bar, or the bar numbers would be off.
    if mark.symbol is not :barline {
      if is_music(mark.symbol) { has_music = true }
      bar.marks.push(mark)
    } else if has_music {
      bars.push(replace(edit bar, Bar {}))
      has_music = false
    }
  }

  // Keys and times that no music follows go at the end of the last bar, if there is one.
  if not has_music and not bars.is_empty() {
    bars[bars.size - 1].marks.append(bar.marks)
  } else if not bar.marks.is_empty() {
    bars.push(bar)
  }

  bars
}

// Any of these makes a bar. A chord symbol does too, since a guitar's part may have nothing else.
pub table is_music(symbol: Symbol) -> Bool {
  :note(_) or :rest(_) or :chord(_) or :no_chord => true
  :key(_) or :time(_) or :barline                => false
}

fn accidental(sharps: Int) -> Text {
  if sharps == 0 { "♮" } else if sharps > 0 { "♯".repeat(sharps) } else { "♭".repeat(-sharps) }
}

// A sign goes before its note, as on a staff. That also keeps a page from being taken for a note
// list, where every note names its own sharps and flats.
pub Mark is Shown {
  fn text(self) -> Text {
    match @symbol {
      :note(note) => {
        spelling = note.pitch.spelling
        var head = copy note
        head.pitch.spelling.sharps = 0
        if @has_accidental { "{accidental(spelling.sharps)}{head}" } else { "{head}" }
      }
      :key(key) => {
        signs = key.signature()
        if signs == 0 { "({key})" } else { "({key} {signs.abs()}{accidental(signs.sign())})" }
      }
      :chord(_) | :no_chord | :rest(_) | :time(_) | :barline => "{@symbol}"
    }
  }
}

pub Bar is Shown {
  fn text(self) -> Text { @marks.map(mark => "{mark}").join(" ") }
}
