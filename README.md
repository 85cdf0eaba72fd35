# transposer

Transposes every part of an arrangement and keeps its spelling: notes, key changes and chord
symbols. It replaces legacy/notelist.py, which counts semitones and spells everything with sharps.
It still calls that module, to read the note list and to compare the two transpositions.

## Running it

Building needs Python 3.11 or later and a C compiler. Keep the whole out/ folder together.

    stet release -o out/transposer

    out/transposer shift examples/tango.notes --down M2    # writes the new note list
    out/transposer page examples/tango.notes --to Cm       # shows the bars as the players see them
    out/transposer compare examples/tango.notes --to Cm    # compares each part with the old way
    out/transposer export examples/tango.notes --to Cm > tango.musicxml
    out/transposer shift examples/tango.notes --to C#m --accept Db

Every command takes a file, or `-` for standard input, and these options:

- `--up INTERVAL` or `--down INTERVAL`, such as `m3`, `M2`, `P5`, `A4` or `d5`.
- Or `--to KEY`, which takes the file's first key the nearer way, six semitones at most. A tritone
  goes the way that's spelled as a fourth, so C goes up to F# and down to Gb.
- `--accept KEY`, once for each simpler key that you'll take. One is offered whenever a key has more
  than six sharps or flats. In the last example, the refrain is in Db instead of C#.

`compare` begins like this:

    Voice
      sound: the same, in 21 notes
      accidentals: 8 old, 3 new, 5 saved
      range: A3 to E5, with 0 notes outside
      appearance: differs in 4 of 8 bars
        bar 1 old: (Cm 3♭) r/8 G4/8 ♯G4/8 ♮G4/8
        bar 1 new: (Cm 3♭) r/8 G4/8 A4/8 G4/8

Read those bars as you would a staff: that A4 is flat by the key signature. Bars are numbered from
1, and a pickup is bar 1. The saved accidentals are measured against the old transposition, laid out
by the same rules in its own keys, except that D#, G# and A# major get the signatures of Eb, Ab
and Bb.

Notes out of range, parts with notes but no range, parts with no music, simpler keys and triple
signs are pointed out on standard error, and the exit code stays 0. It's 1 for a mistake in the note
list or a refused export, 2 for a wrong option or a failed read or write, and 3 if the two
transpositions ever sound different.

`page` also counts bars. Ahead of the other warnings, it names each part's first bar that's too
long, or too short and neither first nor last:

    transposer: Voice, bar 1: it's 1/2 longer than its time, 2/4

It passes over a bar that has no time, only chord symbols, or a length that can't be exported, and
it doesn't compare the parts with each other. `shift` and `compare` don't count bars.

## Showing a passage

    out/transposer page examples/tango.notes --to Cm --bars 3-4

This shows just bars 3 and 4 of each part, and `--bars 3` shows one bar. It begins:

    Voice
      bar 3: (Cm 3♭) E4/8 D4/8 E4/8 ♮B3/8
      bar 4: C4/2

- Each part opens with the key in force. One that ends sooner shows the bars that it has, or just
  its name.
- A note that's tied in from an earlier bar gets an accidental if you'd misread it without one, and
  that lasts through its bar.
- The whole file is transposed. `--to` goes by its first key, and the warnings cover all of it.
- Only `page` takes `--bars`. A first bar that no part has is a wrong option, and you're told how
  many bars the longest part has.

## The note list

    part Violin    % A comment runs to the end of its line.
    range G3 E7
    clef treble
    key Dm
    time 2/4
    [Dm] D4/8. F4/16 Bb4/4~ | [A7b9/C#] Bb4/4 r/4 |
    key D
    F#4/2 |

A part has a name that no other part has, an optional range, and a key before its music. A line ends
with LF, CR, CR LF, or a word processor's break: U+000B, U+000C, U+0085, U+2028 or U+2029.

`%` never means "repeat the bar", so write the bar out. A comment whose opening `%` is followed by
`|`, with or without spaces between, is refused. **Any other comment passes in silence,** even a `%`
that ends its line. To comment out bars, write `%% | C4/4 |`.

A note is a pitch and a length, and `~` ties it to the next. C4 is middle C, and pitches run from
C-1 to G9. **Each note names its own sharps or flats,** whatever the key or the bar. `r` is a rest.

Chord symbols go in brackets. Write `[C°7]` and `[Cm(maj7)]`, since `[Co7]` and `[Cm/maj7]` are
refused. `[N.C.]`, spelled just so, means no chord, and no transposition changes it.

In a chord's quality, a run of `b` or `#` needs a digit just before or after it, as in `[A7b9]` and
`[Em7(5b)]`. So `[Bmb]` and `[Fm#]` are refused. **But `[Bmb7]` is read, as a chord on B,** even if
you meant `[Bbm7]`.

A `time` line stands before the part's music or after a barline, and lasts until the next. Its top
is 1 to 32, and its bottom 1, 2, 4, 8, 16 or 32. `clef treble`, `clef alto` or `clef bass` may stand
once, anywhere in a part, and the default is treble. `export` uses both lines, and `page` counts
bars by the time. `shift` writes them back as they were.

## Exporting

    out/transposer export examples/tango.notes --to Cm > tango.musicxml

Open tango.musicxml in your notation program. It has each part that has music, with `page`'s bars
and accidentals. Every such part needs a `time` line.

- The lengths are 1, 2, 4, 8, 16, 32 and 64, with up to two dots, and the triplets 3, 6, 12, 24 and
  48, with none. Three `/12` fill a quarter.
- A short first bar is a pickup. The last bar may be short too.
- The last key and time are written just before the next music, and left out if none follows.
- The chord symbols before a note or rest share its length evenly. A bar of chord symbols alone gets
  a whole-bar rest, so in a pickup write the rest yourself, as in `[A7] r/8`.

If a bar can't be exported, nothing is written, and you're told of the earliest in the first part
that has one:

    transposer: Violin, bar 3: it's 1/8 shorter than its time, 2/4

These are refused, and so is a note list with no music:

- A bar that has no time, is too long, or is too short and neither first nor last.
- A bar whose length differs from the first exported part's, or that only one of the two has.
- Any other length of note or rest.
- A chord symbol after its bar's last note or rest, or a tie over a bar with no note.
- A key to be written that has over seven signs. The message says which `--accept` would mend it.
- A note or chord symbol with more than a triple sign, or a note whose octave is below 0.

## How sure it is

The proofs start from the score that the Python reader returns, and stop before anything is written
as text. So they cover the notes, accidentals and flags that are worked out. That each of them then
appears in what you read, in the right part and bar, is only tested.

**Proved:**
- Every note moves by exactly the interval's semitones, and keeps its length and its tie.
- Tied notes share one spelling, even across a change to an accepted key.
- Every note, chord symbol and key is spelled by the interval. Accepting a simpler key respells the
  sections in that key, and nothing else. A tie belongs to the section that it starts in.
- Just the keys with more than six signs have a simpler equivalent. It sounds the same and has six
  or fewer.
- `--to` a key goes the nearer way, and never by more than six semitones.
- With no key accepted, `--to` a key opens the score in that key. Going there and back, by key or by
  interval, gives the score that you started with.
- When `shift` succeeds, it has printed the transposition that you asked for, and nothing else.
  `page`, `compare` and `export` work from that same transposition.
- Without `--bars`, a transposed note gets an accidental just when some player would misread it
  otherwise. That covers players who carry a tied-over sign through the bar, and those who don't.
  They see only a key's signature, so a change from Am to C doesn't end the bar's accidentals. They
  may read the page, or the export, which has only the last of several keys in a row.
- Cutting a part into bars loses no note. Keys and times alone make no bar, unless the part has no
  music.
- `--bars` takes from a part just the notes, rests and chord symbols of those bars, in order. You're
  told that it starts after the end just when no part has the first bar that you asked for.
- A part's list of flags has each note that's outside its range, on the right side, and no other.
- Each note is within its part's range, or a warning names that part and pitch, or says that the
  part has no range. A run only succeeds once its warnings have been written to standard error.
- Each part has a note, a rest or a chord symbol, or a warning says that it has no music.
- Counting a part's bars gives a warning just when one that can be counted is too long, or too short
  and neither first nor last. The warning is about the earliest.
- No music is printed from a note list in which `page` would print two parts' names alike.
- An export has the parts that have music, in order. Each bar has just the notes of that bar of the
  page, in order, with the same spellings, lengths, ties and accidentals.

**Checked on every run:** each note, chord symbol and key sounds the same as in the old
transposition. It's proved that otherwise no music is printed, and the exit code is 3.

**Checked on every export:** the lengths of the bars. It's proved that a score which passes has each
bar start at the same moment in every part, that no bar is longer than its time, and that only the
first and last can be shorter. Which time is in force, and how long each length lasts, are only
tested.

**Only tested:**
- The Python, with its refusals of `% |` and `[Bmb]`, and that a correct note list isn't refused.
- That the kind of line break changes nothing, and the line numbers in messages.
- Opening the file, reading the options, and what names such as `m3` and `F#m` mean.
- Writing symbols and pages as text, and so the trip there and back through a file.
- Where a page's bars end, and the bar numbers on pages and flags.
- The warnings' wording and order, and that none is needless. Also that a pitch is warned of every
  time that it's out of range, and not just once in its part.
- A passage's opening key, accidentals and barlines, and the length that its refusal gives. Passages
  are compared with the full page, and played by a model of a sight-reader.
- The warnings about keys and triple signs.
- That `page` is the command that warns of bar lengths, which bars it can count, the time and length
  that it finds for each, and the difference that it reports.
- The old version's page, the counts of accidentals, and the rest of what `compare` says.
- An export's rests, chord symbols, keys and times, and its text as XML, which are compared with a
  plain model's. So are which parts have music, its other refusals, the bar that they name, and
  that it refuses nothing else.
- That `page`, with or without `--bars`, and `compare` show every part, and drop only the times from
  the bars that they show.
