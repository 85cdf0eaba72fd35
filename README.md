# transposer

When a new singer needs a tango in another key, every part of the arrangement has to move. This
command moves them all, with their key changes and chord symbols, and spells them as a musician
would. It warns you of each note that ends up outside a singer's or an instrument's range.

It replaces legacy/notelist.py, which counts semitones and spells everything with sharps. It still
calls that module, to read your music and to check that the two transpositions sound the same.

## Running it

To build it, you need Stet, Python 3.11 or later and a C compiler. Run this in the project's folder,
and if you move the program afterward, keep the whole out/ folder together.

    stet release -o out/transposer

You write the music in a text file, called a note list. This one is examples/phrase.notes, and its
first note is a quarter note on the B flat above middle C:

    part Voice
    range A3 E5
    key Dm
    time 2/4
    [Gm] Bb4/4 G4/4 | [A7] A4/4 C#4/4 | [Dm] F4/4 D4/4 |

If your singer needs it in C minor, run:

    out/transposer shift examples/phrase.notes --to Cm

That prints the new note list, and leaves your file alone:

    part Voice
    range A3 E5
    key Cm
    time 2/4
    [Fm] Ab4/4 F4/4 | [G7] G4/4 B3/4 | [Cm] Eb4/4 C4/4 |

The old module would have written G#4 and D#4 for that Ab4 and Eb4. Your spacing, line breaks,
comments and ranges are written back as they were. To save the result, add `> new.notes`.

With `--to Am`, the phrase would go too low for this voice, so you'd also get a warning:

    transposer: Voice, bar 2: G#3 is below the range A3 to E5

## Commands and options

There are four commands, which you can try on a longer example with three parts:

    out/transposer shift examples/tango.notes --down M2    # writes the new note list
    out/transposer page examples/tango.notes --to Cm       # shows the bars as the players see them
    out/transposer compare examples/tango.notes --to Cm    # compares each part with the old way
    out/transposer export examples/tango.notes --to Cm > tango.musicxml
    out/transposer shift examples/tango.notes --to C#m --accept Db

Every command takes a file, or `-` for standard input, and these options:

- `--up INTERVAL` or `--down INTERVAL` moves by an interval, such as `m3`, `M2`, `P5`, `A4` or `d5`.
- In their place, `--to KEY` takes the file's first key the nearer way, six semitones at most. A
  tritone goes the way that's spelled as a fourth, so C goes up to F# and down to Gb.
- `--accept KEY` takes a simpler key, and may be repeated. One is offered whenever a key has more
  than six sharps or flats. In the last example, the refrain is in Db instead of C#.

`compare` begins like this:

    Voice
      sound: the same, in 21 notes
      accidentals: 8 old, 3 new, 5 saved
      range: A3 to E5, with 0 notes outside
      appearance: differs in 4 of 8 bars
        bar 1 old: (Cm 3♭) r/8 G4/8 ♯G4/8 ♮G4/8
        bar 1 new: (Cm 3♭) r/8 G4/8 A4/8 G4/8

Read those bars as you would a staff: that A4 is flat by the key signature. Bars are numbered from
1, and a pickup is bar 1. The saved accidentals are measured against the old transposition, laid out
by the same rules in its own keys, except that D#, G# and A# major get the signatures of Eb, Ab
and Bb.

Notes out of range, parts with notes but no range, parts with no music, simpler keys and triple
signs are pointed out on standard error, and the exit code stays 0. It's 1 for a mistake in the note
list or a refused export, 2 for a wrong option or a failed read or write, and 3 if the two
transpositions ever sound different.

`page` also counts bars. Ahead of the other warnings, it names each part's first bar that's too
long, or too short and neither first nor last:

    transposer: Voice, bar 1: it's 1/2 longer than its time, 2/4

It passes over a bar that has no time, only chord symbols, or a length that can't be exported, and
it doesn't compare the parts with each other. `shift` and `compare` don't count bars.

## Showing a passage

    out/transposer page examples/tango.notes --to Cm --bars 3-4

This shows just bars 3 and 4 of each part, and `--bars 3` shows one bar. It begins:

    Voice
      bar 3: (Cm 3♭) E4/8 D4/8 E4/8 ♮B3/8
      bar 4: C4/2

- Each part opens with the key in force. One that ends sooner shows the bars that it has, or just
  its name.
- A note that's tied in from an earlier bar is a fresh note, since the singer starts there. It gets
  an accidental if you'd misread it without one, and that lasts through its bar.
- The whole file is transposed. `--to` goes by its first key, and the warnings cover all of it.
- Only `page` takes `--bars`. A first bar that no part has is a wrong option, and you're told how
  many bars the longest part has.

## The note list

    part Violin    % A comment runs to the end of its line.
    range G3 E7
    clef treble
    key Dm
    time 2/4
    [Dm] D4/8. F4/16 Bb4/4~ | [A7b9/C#] Bb4/4 r/4 |
    key D
    F#4/2 |

A part has a name that no other part has, an optional range, and a key before its music. A line ends
with LF, CR, CR LF, or a word processor's break: U+000B, U+000C, U+0085, U+2028 or U+2029.

`%` never means "repeat the bar", so write the bar out. A comment whose opening `%` is followed by
`|`, with or without spaces between, is refused. **Any other comment passes in silence,** even a `%`
that ends its line. To comment out bars, write `%% | C4/4 |`.

A note is a pitch and a length, and `~` ties it to the next. C4 is middle C, and pitches run from
C-1 to G9. **Each note names its own sharps or flats,** whatever the key or the bar. `r` is a rest.

Chord symbols go in brackets. Write `[C°7]` and `[Cm(maj7)]`, since `[Co7]` and `[Cm/maj7]` are
refused. `[N.C.]`, spelled just so, means no chord, and no transposition changes it.

In a chord's quality, a run of `b` or `#` needs a digit just before or after it, as in `[A7b9]` and
`[Em7(5b)]`. So `[Bmb]` and `[Fm#]` are refused. **But `[Bmb7]` is read, as a chord on B,** even if
you meant `[Bbm7]`.

A `time` line stands before the part's music or after a barline, and lasts until the next. Its top
is 1 to 32, and its bottom 1, 2, 4, 8, 16 or 32. `clef treble`, `clef alto` or `clef bass` may stand
once, anywhere in a part, and the default is treble. `export` uses both lines, and `page` counts
bars by the time. `shift` writes them back as they were.

## Exporting

    out/transposer export examples/tango.notes --to Cm > tango.musicxml

Open tango.musicxml in your notation program. It has each part that has music, with `page`'s bars
and accidentals. Every such part needs a `time` line.

- The lengths are 1, 2, 4, 8, 16, 32 and 64, with up to two dots, and the triplets 3, 6, 12, 24 and
  48, with none. Three `/12` fill a quarter.
- A short first bar is a pickup. The last bar may be short too.
- The last key and time are written just before the next music, and left out if none follows.
- The chord symbols before a note or rest share its length evenly. A bar of chord symbols alone gets
  a whole-bar rest, so in a pickup or a short last bar, write the rest yourself, as in `[A7] r/8`.

If a bar can't be exported, nothing is written, and you're told of the earliest in the first part
that has one:

    transposer: Violin, bar 3: it's 1/8 shorter than its time, 2/4

These are refused, and so is a note list with no music:

- A bar that has no time, is too long, or is too short and neither first nor last.
- A bar whose length differs from the first exported part's, or that only one of the two has.
- Any other length of note or rest.
- A chord symbol after its bar's last note or rest, or a tie over a bar with no note.
- A key to be written that has over seven signs. The message says which `--accept` would mend it.
- A note or chord symbol with more than a triple sign, or a note whose octave is below 0.

## How sure it is

**No export has yet been opened in a notation program,** so look yours over before you print it.

A proof covers every score, while a test covers only the ones that were tried. The proofs start
once the Python has read your note list, and stop before anything is written as text. So they cover
the notes, accidentals and warnings that are worked out. That each of them then appears in what you
read, in the right part and bar, is only tested.

### What's proved

- **The music moves as you asked.** Every note moves by exactly the interval's semitones, and keeps
  its length and its tie. Notes, chord symbols and keys are spelled by that interval, except in the
  sections whose simpler key you've accepted. `--to` goes the nearer way. Tied notes always share
  one spelling.
- **You can go back.** If you accept no simpler key, then going there and back, by key or by
  interval, gives the score that you started with.
- **The accidentals are just those that are needed.** Without `--bars`, a transposed note gets one
  just when a player of the page or the export would otherwise misread it. That covers players who
  carry a tied-over sign through the bar, and those who don't.
- **Trouble doesn't pass in silence.** Every note outside its part's range is flagged, and no other.
  You're warned of each such pitch, and of each part that has no music, or has notes but no range. A
  run only succeeds once its warnings have been written.
- **No note is lost.** Cutting a part into bars keeps all its music, and `--bars` takes just the
  music of the bars that you name. Each exported bar has just the notes of that bar of the page, in
  order, with the same spellings, lengths, ties and accidentals.
- **Miscounted bars are found.** A part's count gives a warning just when a bar that can be counted
  is too long, or too short and neither first nor last. The warning is about the earliest.

### What's checked each time

Every run checks that each note, chord symbol and key sounds the same as in the old transposition.
It's proved that otherwise no music is printed, and the exit code is 3.

Every export checks the lengths of its bars. It's proved that in a score which passes, each bar
starts at the same moment in every part, no bar is longer than its time, and only the first and
last can be shorter.

### What's only tested

- **Reading is only tested.** That means opening the file and all of the Python: what it takes and
  refuses, the kinds of line break, and the line numbers in messages. It also means reading the
  options, and what names such as `m3` and `F#m` stand for.
- **Writing is only tested,** and so the trip there and back through a file is too. Tests also check
  that `page` and `compare` show every part, and leave only the times out of the bars that they
  show.
- **The bars rest partly on tests.** No proof says where a bar ends, which number it's shown with,
  which time is in force, or which lengths are known and how long each lasts. So none says which
  bars can be counted, or that a message is right about how far off a bar is.
- **Much about the warnings is only tested.** That includes their wording and order, that none is
  needless, and that a pitch is warned of every time that it's out of range. It also includes the
  warnings about keys and triple signs, and that `page` is the command that warns of bar lengths.
- **A passage's opening key, accidentals and barlines are only tested,** against the full page and a
  model of a sight-reader. So is the number of bars that a refused `--bars` gives.
- **What `compare` reports is only tested,** including the old version's bars and the counts of
  accidentals.
- **The rest of an export is only tested,** against a plain model. That covers which parts it has,
  its rests, chord symbols, keys and times, and its XML. It also covers its other refusals, the bars
  that they name, and that it refuses nothing else.
