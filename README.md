# transposer

Transposes every part of an arrangement and keeps its spelling: notes, key changes and chord
symbols. It replaces legacy/notelist.py, which counts semitones and spells everything with sharps.
It still calls that module, to read the note list and to compare the two transpositions.

## Running it

Building needs Python 3.11 or later and a C compiler. Keep the whole out/ folder together.

    stet release -o out/transposer

    out/transposer shift examples/tango.notes --down M2    # writes the new note list
    out/transposer page examples/tango.notes --to Cm       # shows the bars as the players see them
    out/transposer compare examples/tango.notes --to Cm    # compares each part with the old way
    out/transposer shift examples/tango.notes --to C#m --accept Db

Every command takes a file, or `-` for standard input, and these options:

- `--up INTERVAL` or `--down INTERVAL`, such as `m3`, `M2`, `P5`, `A4` or `d5`.
- Or `--to KEY`, which takes the file's first key the nearer way, a fourth at most.
- `--accept KEY`, once for each simpler key that you'll take. One is offered whenever a key has more
  than six sharps or flats. In the last example, the refrain is in Db instead of C#.

`compare` begins like this:

    Voice
      sound: the same, in 21 notes
      accidentals: 8 old, 3 new, 5 saved
      range: A3 to E5, with 0 notes outside
      appearance: differs in 4 of 8 bars
        bar 1 old: (Cm 3♭) r/8 G4/8 ♯G4/8 ♮G4/8
        bar 1 new: (Cm 3♭) r/8 G4/8 A4/8 G4/8

Read those bars as you would a staff: that A4 is flat by the key signature.

Notes out of range, simpler keys and triple signs are pointed out on standard error, and the exit
code stays 0. It's 1 for a mistake in the note list, 2 for a wrong option or a failed read or write,
and 3 if the two transpositions ever sound different.

## The note list

    part Violin    % A comment runs to the end of its line.
    range G3 E7
    key Dm
    [Dm] D4/8. F4/16 Bb4/4~ | [A7b9/C#] Bb4/4 r/4 |
    key D
    F#4/2 |

A part has a name, an optional range, and a key before its music. A note is a pitch and a length,
and `~` ties it to the next. C4 is middle C, and pitches run from C-1 to G9. **Each note names its
own sharps or flats,** whatever the key or the bar. `r` is a rest, and chord symbols go in brackets.

## How sure it is

**Proved,** of a score once it has been read:
- Every note moves by exactly the interval's semitones, and keeps its length and its tie.
- Tied notes share one spelling, even across a change to an accepted key.
- With no key accepted, going by an interval and back gives the score that you started with.
- Just the keys with more than six signs have a simpler equivalent. It sounds the same and has six
  or fewer.

**Checked on every run:** each note, chord symbol and key sounds the same as in the old
transposition. Otherwise no music is printed.

**Only tested:** the Python, reading options and writing text (so also the trip up and back through
a file), where accepted keys apply, the accidentals on the page and their counts, and the range flags.
