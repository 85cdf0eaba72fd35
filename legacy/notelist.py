"""The old transposer: reads a note list, counts semitones and spells everything with sharps.

    python3 notelist.py FILE SEMITONES
"""
import re
import sys
from collections import namedtuple

Spelling = namedtuple("Spelling", "letter sharps")  # Flats count as negative sharps.
Pitch = namedtuple("Pitch", "spelling octave")
Note = namedtuple("Note", "pitch length is_tied")
Rest = namedtuple("Rest", "length")
Chord = namedtuple("Chord", "root quality bass")
NoChord = namedtuple("NoChord", "")
Key = namedtuple("Key", "tonic is_minor")
Time = namedtuple("Time", "beats beat_type")
Barline = namedtuple("Barline", "")

# `before` is all the text since the last symbol, and `ending` is what follows the very last one.
# They hold the spaces, comments and headings, so that a score is written as it was laid out.
Item = namedtuple("Item", "line before symbol")
Part = namedtuple("Part", "line name range clef items")
Score = namedtuple("Score", "parts ending")

NATURALS = {"C": 0, "D": 2, "E": 4, "F": 5, "G": 7, "A": 9, "B": 11}
SHARP_NAMES = "C C# D D# E F F# G G# A A# B".split()
MIDI_NUMBERS = range(128)

LINE_BREAKS = r"\n\r\v\f\x85\u2028\u2029"
LINE = rf"([^%{LINE_BREAKS}]*)([^{LINE_BREAKS}]*)(?:\r\n|[{LINE_BREAKS}]|\Z)"
# In a chord chart, % means "repeat the bar". As a comment, it would hide the bars after it.
REPEAT_SIGN = re.compile(r"%\s*\|")
SPELLING = r"[A-G](?:#+|b+)?(?![#b])"
PITCH = rf"({SPELLING})(0|-?[1-9][0-9]?)"
LENGTH = r"[1-9][0-9]*\.*"
TIME = r"([1-9]|[12][0-9]|3[0-2])/(1|2|4|8|16|32)"
# Only known words may follow a root. Otherwise Do7 or Fam would pass for a chord on D or F major.
QUALITY = r"(?:maj|min|dim|aug|sus|add|alt|/9|[-+mM0-9#b(),°øΔ])*"
# Signs in a quality belong to a number. Otherwise Bmb, a slip for Bbm, would pass for a chord on B.
STRAY_SIGNS = r"(?<![0-9#b])[#b]+(?![0-9#b])"


class NoteListError(Exception):
    def __init__(self, line, message):
        super().__init__(f"line {line}: {message}")
        self.line = line
        self.message = message


def semitones_above_c(spelling):
    return NATURALS[spelling.letter] + spelling.sharps


def midi_number(pitch):
    return 12 * (pitch.octave + 1) + semitones_above_c(pitch.spelling)


def parse_spelling(text):
    return Spelling(text[0], text.count("#") - text.count("b"))


class Reader:
    def __init__(self, text):
        self.text = text
        self.parts = []
        self.part_names = set()
        self.line = 0
        self.last_symbol_end = 0
        self.open_tie = None  # The item of a tied note that's waiting for its other end.
        self.has_key = False
        self.is_in_bar = False  # There has been music since the part's last barline.

    def error(self, message):
        return NoteListError(self.line, message)

    def read(self):
        start = 1 if self.text.startswith("\ufeff") else 0
        lines = re.compile(LINE).finditer(self.text, start)
        for self.line, line in enumerate(lines, 1):
            words = list(re.compile(r"\S+").finditer(self.text, *line.span(1)))
            if words:
                self.read_line(words)
            if REPEAT_SIGN.match(line[2]):
                message = "% starts a comment and doesn't repeat a bar, so write the bar out"
                raise self.error(message)
        self.refuse_open_tie()
        if not self.parts:
            raise NoteListError(1, "there are no parts")
        return Score(self.parts, self.text[self.last_symbol_end:])

    def read_line(self, words):
        first, *rest = [word[0] for word in words]
        if first == "part":
            self.start_part(" ".join(rest))
        elif not self.parts:
            raise self.error("expected a part first, as in 'part Violin'")
        elif first == "range":
            self.set_range(rest)
        elif first == "clef":
            self.set_clef(" ".join(rest))
        elif first == "key":
            self.add(words[-1], self.parse_key(" ".join(rest)))
            self.has_key = True
        elif first == "time":
            self.add(words[-1], self.parse_time(" ".join(rest)))
        elif not self.has_key:
            raise self.error("expected a key before the music, as in 'key Dm'")
        else:
            for word in words:
                self.add(word, self.parse_symbol(word[0]))

    def start_part(self, name):
        self.refuse_open_tie()
        if not name:
            raise self.error("the part needs a name")
        if name in self.part_names:
            raise self.error("there's already a part of that name")
        self.part_names.add(name)
        self.parts.append(Part(self.line, name, None, None, []))
        self.has_key = self.is_in_bar = False

    def set_range(self, words):
        matches = [re.fullmatch(PITCH, word) for word in words]
        if len(matches) != 2 or not all(matches):
            raise self.error("expected the lowest and highest notes, as in 'range G3 E7'")
        low, high = [self.parse_pitch(*match.groups()) for match in matches]
        if midi_number(low) > midi_number(high):
            raise self.error("the range's lowest note has to come first")
        if self.parts[-1].range:
            raise self.error("the part already has a range")
        self.parts[-1] = self.parts[-1]._replace(range=(low, high))

    def set_clef(self, name):
        if name not in ("treble", "alto", "bass"):
            raise self.error("expected 'clef treble', 'clef alto' or 'clef bass'")
        if self.parts[-1].clef:
            raise self.error("the part already has a clef")
        self.parts[-1] = self.parts[-1]._replace(clef=name)

    def parse_pitch(self, spelling, octave):
        pitch = Pitch(parse_spelling(spelling), int(octave))
        if midi_number(pitch) not in MIDI_NUMBERS:
            raise self.error(f"{spelling}{octave} isn't between C-1 and G9")
        return pitch

    def parse_key(self, text):
        if match := re.fullmatch(rf"({SPELLING})(m?)", text):
            return Key(parse_spelling(match[1]), match[2] == "m")
        raise self.error("expected one key, as in 'key Bb' or 'key F#m'")

    def parse_time(self, text):
        match = re.fullmatch(TIME, text)
        if not match:
            raise self.error("expected 1 to 32 over 1, 2, 4, 8, 16 or 32, as in 'time 2/4'")
        if self.is_in_bar:
            raise self.error("a time has to come before the part's music or after a barline")
        return Time(int(match[1]), int(match[2]))

    def parse_symbol(self, word):
        if word == "|":
            return Barline()
        if word == "[N.C.]":
            return NoChord()
        if match := re.fullmatch(rf"{PITCH}/({LENGTH})(~?)", word):
            return Note(self.parse_pitch(match[1], match[2]), match[3], match[4] == "~")
        if match := re.fullmatch(rf"r/({LENGTH})", word):
            return Rest(match[1])
        match = re.fullmatch(rf"\[({SPELLING})({QUALITY})(?:/({SPELLING}))?\]", word)
        if match and not re.search(STRAY_SIGNS, match[2]):
            return Chord(parse_spelling(match[1]), match[2], match[3] and parse_spelling(match[3]))
        raise self.error(f"'{word}' isn't a note, a rest, a chord symbol or a barline")

    def add(self, word, symbol):
        item = Item(self.line, self.text[self.last_symbol_end:word.start()], symbol)
        self.last_symbol_end = word.end()
        self.parts[-1].items.append(item)
        if not isinstance(symbol, (Key, Time)):
            self.is_in_bar = not isinstance(symbol, Barline)
        if isinstance(symbol, Rest):
            self.refuse_open_tie()
        elif isinstance(symbol, Note):
            if self.open_tie and midi_number(self.open_tie.symbol.pitch) != midi_number(symbol.pitch):
                self.refuse_open_tie()
            self.open_tie = item if symbol.is_tied else None

    def refuse_open_tie(self):
        if self.open_tie:
            note = symbol_text(self.open_tie.symbol)
            raise NoteListError(self.open_tie.line, f"{note} isn't followed by the same pitch")


def read(text):
    return Reader(text).read()


def transpose(score, semitones):
    def move(spelling):
        return parse_spelling(SHARP_NAMES[(semitones_above_c(spelling) + semitones) % 12])

    def move_symbol(item):
        match item.symbol:
            case Note(pitch, length, is_tied):
                number = midi_number(pitch) + semitones
                if number not in MIDI_NUMBERS:
                    raise NoteListError(item.line, f"{pitch_text(pitch)} wouldn't stay between C-1 and G9")
                return Note(Pitch(move(pitch.spelling), number // 12 - 1), length, is_tied)
            case Chord(root, quality, bass):
                return Chord(move(root), quality, bass and move(bass))
            case Key(tonic, is_minor):
                return Key(move(tonic), is_minor)
        return item.symbol

    def move_part(part):
        return part._replace(items=[item._replace(symbol=move_symbol(item)) for item in part.items])

    return score._replace(parts=[move_part(part) for part in score.parts])


def spelling_text(spelling):
    return spelling.letter + "#" * spelling.sharps + "b" * -spelling.sharps


def pitch_text(pitch):
    return f"{spelling_text(pitch.spelling)}{pitch.octave}"


def symbol_text(symbol):
    match symbol:
        case Note(pitch, length, is_tied):
            return f"{pitch_text(pitch)}/{length}{'~' if is_tied else ''}"
        case Rest(length):
            return f"r/{length}"
        case Chord(root, quality, bass):
            return f"[{spelling_text(root)}{quality}{'/' + spelling_text(bass) if bass else ''}]"
        case NoChord():
            return "[N.C.]"
        case Key(tonic, is_minor):
            return spelling_text(tonic) + ("m" if is_minor else "")
        case Time(beats, beat_type):
            return f"{beats}/{beat_type}"
        case Barline():
            return "|"


def write(score):
    items = (item for part in score.parts for item in part.items)
    return "".join(item.before + symbol_text(item.symbol) for item in items) + score.ending


def main(arguments):
    if len(arguments) != 2:
        sys.exit("usage: notelist.py FILE SEMITONES")
    try:
        with open(arguments[0], encoding="utf-8") as file:
            sys.stdout.write(write(transpose(read(file.read()), int(arguments[1]))))
    except (NoteListError, OSError, ValueError) as error:
        sys.exit(f"notelist.py: {error}")


if __name__ == "__main__":
    main(sys.argv[1:])
