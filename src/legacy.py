"""The Python side of legacy.stet. It converts the old module's values to Stet's."""
import notelist
from stet import (
    Chord, Clef, InstrumentRange, Item, Letter, Mistake, Note, Part, Pitch, Score, Spelling, Symbol,
    TimeSignature, Tonality,
)


def read_score(text):
    try:
        return convert_score(notelist.read(text))
    except notelist.NoteListError as error:
        raise Mistake(error.line, error.message)


def transpose(text, semitones):
    try:
        return convert_score(notelist.transpose(notelist.read(text), semitones))
    except notelist.NoteListError as error:
        raise Mistake(error.line, error.message)


def convert_score(score):
    return Score([convert_part(part) for part in score.parts], score.ending)


def convert_part(part):
    items = [Item(item.line, item.before, convert_symbol(item.symbol)) for item in part.items]
    instrument_range = part.range and InstrumentRange(*map(convert_pitch, part.range))
    return Part(part.line, part.name, instrument_range, Clef(part.clef or "treble"), items)


def convert_symbol(symbol):
    match symbol:
        case notelist.Note(pitch, length, is_tied):
            return Symbol.note(Note(convert_pitch(pitch), length, is_tied))
        case notelist.Rest(length):
            return Symbol.rest(length)
        case notelist.Chord(root, quality, bass):
            return Symbol.chord(Chord(convert_spelling(root), quality, bass and convert_spelling(bass)))
        case notelist.NoChord():
            return Symbol.no_chord
        case notelist.Key(tonic, is_minor):
            return Symbol.key(Tonality(convert_spelling(tonic), is_minor))
        case notelist.Time(beats, beat_type):
            return Symbol.time(TimeSignature(beats, beat_type))
        case notelist.Barline():
            return Symbol.barline
    raise TypeError(f"unknown symbol: {symbol!r}")


def convert_pitch(pitch):
    return Pitch(convert_spelling(pitch.spelling), pitch.octave)


def convert_spelling(spelling):
    return Spelling(Letter(spelling.letter.lower()), spelling.sharps)
