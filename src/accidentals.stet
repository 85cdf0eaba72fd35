// Finds the notes that need an accidental. players.stet says what it means to need one.
import ./changes { Change }
import ./keys { Tonality }
import ./pitches { Spelling }
import ./players { Edition }
import ./scores { Item, Note, Symbol }
import ./ties

// `is_in_tie` says that the last note before this symbol is tied to the next.
pub data Mark { symbol: Symbol, has_accidental: Bool, is_in_tie: Bool }

// What a player keeps in mind while reading.
type Staff {
  key: Tonality = Tonality { tonic: Spelling { letter: :c } },
  // The lines and spaces where this bar overrides the key signature.
  overrides: Map<Int, InForce> = Map(),
  is_in_tie: Bool = false,
}

// Players disagree on whether an accidental that's tied into a bar lasts through it. That leaves
// its line in doubt, so the next note there gets a sign either way.
type InForce = sharps(Int) | in_doubt

// Returns true if the note needs an accidental.
fn Staff.place(edit self, note: Note) -> Bool {
  position = note.pitch.staff_position()
  spelling = note.pitch.spelling
  in_force = @overrides.get(position) else InForce.sharps(@key.sharps_on(spelling.letter))
  is_held = replace(edit @is_in_tie, note.is_tied)
  if in_force == :sharps(spelling.sharps) { return false }

  @overrides[position] = if is_held { :in_doubt } else { :sharps(spelling.sharps) }
  not is_held
}

fn Staff.change_key(edit self, key: Tonality) {
  // A staff shows nothing for a key with the same signature.
  if key.signature() != @key.signature() { @overrides.clear() }
  @key = key
}

// Returns true if the symbol needs an accidental. Keys come by change_key, since not every staff is
// shown every key.
fn Staff.read(edit self, symbol: Symbol) -> Bool {
  match symbol {
    :note(note) => return @place(note)
    :barline => @overrides.clear()
    :key(_) | :chord(_) | :no_chord | :rest(_) | :time(_) => {}
  }

  false
}

// The staff has in mind what this edition's players do, once they've read these marks.
spec fn Staff.follows_players(self, items: [Item], marks: [Mark], edition: Edition) -> Bool {
  @key.signs() == players.signs_shown(items, marks.size, edition)
    and @is_in_tie == players.is_held(items, marks.size)
    and if ties.share_spelling(items) {
      every line: Int { @knows_line(items, marks, line, edition) }
    }
}

// The staff knows what every player assumes on this line, or else that they disagree.
spec fn Staff.knows_line(self, items: [Item], marks: [Mark], line: Int, edition: Edition) -> Bool {
  kept = players.sharps_assumed(items, marks, marks.size, line, edition, :keeps_tied_sign)
  forgotten = players.sharps_assumed(items, marks, marks.size, line, edition, :forgets_tied_sign)
  match @overrides.get(line) {
    none => kept == forgotten and kept == players.signature_on(@key.signs(), line)
    some(:sharps(sharps)) => kept == forgotten and kept == sharps
    some(:in_doubt) => kept != forgotten
      and if ties.note_before(items, marks.size) is some(last) and last.pitch.line() == line {
        kept == last.pitch.spelling.sharps
      }
  }
}

// The page and the export have the same accidentals, so a note gets one if either needs it. Their
// needs differ only where keys in a row, in mid-bar, leave a signature and come back to it. In Am,
// `key Em` and then `key C` end the bar's accidentals on the page. The export has only the C, which
// doesn't end them.
pub fn mark_accidentals(items: [Item]) -> List<Mark> {
  claim result.size == items.size and every at, item in items { result[at].symbol == item.symbol }
  claim every at, mark in result { mark.is_in_tie == players.is_held(items, at) }
  claim if ties.share_spelling(items) { players.has_just_the_needed_signs(items, result) }

  var marks = List<Mark>(), page = Staff {}, export = Staff {}, pending = Change {}
  for at, item in items {
    invariant marks.size == at and every done in 0..at { marks[done].symbol == items[done].symbol }
    invariant every done, mark in marks { mark.is_in_tie == players.is_held(items, done) }
    invariant if ties.share_spelling(items) {
      every done in 0..at {
        marks[done].has_accidental == players.needs_sign(items, marks, done)
      }
    }

    invariant page.follows_players(items, marks, :page)

    // The export's staff may still have to take a key that's due before the next symbol.
    invariant (pending.key else export.key) == page.key and export.is_in_tie == page.is_in_tie
    invariant export.key.signs() == players.signs_shown(items, at - 1, :export)
    invariant export.follows_players(items, marks, :export)
      or (players.is_music_next(items, at) and export.key.signs() != page.key.signs())

    if item.symbol is :key(key) { page.change_key(key) }
    if changes.due_before(item.symbol, edit pending)?.key is some(key) { export.change_key(key) }
    prove export.follows_players(items, marks, :export)

    is_in_tie = page.is_in_tie
    is_needed_on_page = page.read(item.symbol)
    is_needed_in_export = export.read(item.symbol)
    has_accidental = is_needed_on_page or is_needed_in_export
    marks.push(Mark { symbol: item.symbol, has_accidental, is_in_tie })
  }

  marks
}
