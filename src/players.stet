// How a player reads a part's accidentals. The page's claims are stated in these terms.
import ./accidentals { Mark }
import ./pitches { Letter }
import ./scores { Item, key_before }
import ./ties

// Players differ on whether a sharp or flat that's tied into a bar lasts through it.
pub type Habit = keeps_tied_sign | forgets_tied_sign

// The page has every key. The export shows a key only where music comes next, so of several in a
// row, it has only the last.
pub type Edition = page | export

// Each symbol has its mark. A note has an accidental if some player would misread it without one,
// and nothing else has one.
pub spec fn has_just_the_needed_signs(items: [Item], marks: [Mark]) -> Bool {
  marks.size == items.size and every at, item in items {
    marks[at].symbol == item.symbol and marks[at].has_accidental == needs_sign(items, marks, at)
  }
}

// The end of a tie isn't read at all, since the player just holds the note.
pub spec fn needs_sign(items: [Item], marks: [Mark], at: Int) -> Bool {
  not is_held(items, at)
    and (is_misread_bare(items, marks, at, :page) or is_misread_bare(items, marks, at, :export))
}

spec fn is_misread_bare(items: [Item], marks: [Mark], at: Int, edition: Edition) -> Bool {
  some(:note(note)) = items.get(at)?.symbol else return false
  (line, sharps) = (note.pitch.line(), note.pitch.spelling.sharps)
  sharps_assumed(items, marks, at, line, edition, :keeps_tied_sign) != sharps
    or sharps_assumed(items, marks, at, line, edition, :forgets_tied_sign) != sharps
}

pub spec fn is_held(items: [Item], at: Int) -> Bool {
  ties.note_before(items, at) is some(start) and start.is_tied
}

// The sharps that a player who has read `at` marks would give a bare note on this line or space.
pub spec fn sharps_assumed(
  items: [Item],
  marks: [Mark],
  at: Int,
  line: Int,
  edition: Edition,
  habit: Habit,
) -> Int {
  if at <= 0 or at > items.size or at > marks.size { return 0 }
  (symbol, signs) = (items[at - 1].symbol, signs_shown(items, at, edition))
  if symbol is :barline or signs != signs_shown(items, at - 1, edition) {
    return signature_on(signs, line)
  }

  if symbol is :note(note) and note.pitch.line() == line {
    is_kept = habit is :keeps_tied_sign and is_held(items, at - 1)
    if marks[at - 1].has_accidental or is_kept { return note.pitch.spelling.sharps }
  }

  sharps_assumed(items, marks, at - 1, line, edition, habit)
}

// A staff shows only a key's signature, so a player can't see a change from Am to C.
pub spec fn signs_shown(items: [Item], at: Int, edition: Edition) -> Int {
  if at <= 0 or at > items.size { return 0 }
  if edition is :page or is_music_next(items, at) { return key_before(items, at)?.signs() else 0 }
  signs_shown(items, at - 1, edition)
}

pub spec fn is_music_next(items: [Item], at: Int) -> Bool {
  items.get(at)?.symbol is some(:note(_) | :rest(_) | :chord(_) | :no_chord)
}

// A key's seven notes are neighbors on the line of fifths, as F C G D A E B are with no signs.
pub spec fn signature_on(signs: Int, line: Int) -> Int {
  claim signs - 1 <= Letter.all[line.floor_mod(7)].fifths + 7 * result <= signs + 5

  (signs + 5 - Letter.all[line.floor_mod(7)].fifths).floor_div(7)
}
