# Notes

## Rules that must always hold
1. Every note sounds at exactly the same pitch as in the old transposition.
2. Tied notes always share one spelling.
3. Transposing up and back restores my spelling, unless I have accepted a simpler equivalent key.
4. A player who reads only the printed signatures, ties and accidentals plays the right notes.
   No accidental is printed that every such player could do without.
5. Every note outside its part's range is flagged, and no other. When a run succeeds, I've been
   given each flag, and a warning of each part that has notes but no range.
6. The kind of line break that I use never changes which notes are read, or how they're transposed.
7. In an exported score, each bar starts at the same moment in every part, and every bar but the
   first and last fills its time exactly.
8. The export has just the notes that `shift` gives, in order, with the same spellings, lengths and
   ties, and just the accidentals that `page` shows.
9. With `--bars`, I see just the notes, rests and chord symbols of those bars, in order.
10. `page` warns of a part's bar lengths just when a bar that it can count is miscounted.

## Other rules

### The note list
- A part is one voice. A piano or a bandoneon takes a part for each voice.
- All that follows `part` on its line is the name, even if it looks like a range or music.
- Two parts have the same name if `page` prints them alike. So spacing doesn't count, capitals do,
  and all control characters count as one. The message gives the second part's line. Names that only
  look alike, such as `Bandoneón` with ó as one character and as two, are two names.
- XML can't hold U+FFFE or U+FFFF, so in a name they're exported as U+FFFD, like control characters.
- Parts may have different keys, with no warning. They may also be exported in different times, such
  as 3/4 and 6/8, so long as their bars are equally long.
- Notes and ranges are both at written pitch. A range includes its ends, and goes by sound.
- A tie between two spellings, as in `G#4/2~ | Ab4/2`, is refused, with the line to mend.
- A chord symbol with an unknown quality is refused, so that `[Do7]` isn't read as a chord on D. A
  run of signs in a quality may mix `b` and `#`, so `[C7b#]` is read and `[Cmb#]` is refused.
- A time is one word with no leading zeros, so `time 2 / 4` and `time 02/4` are refused.
- A part's second `clef` line is refused, even if it names the same clef.
- Between a comment's `%` and a `|`, a tab or a no-break space counts as a space.

### Options and transposing
- If `--up`, `--down`, `--to` or `--bars` is repeated, the last one counts, and the others aren't
  checked.
- A number in `--bars` may have leading zeros, and may be of any size.
- `--to` chooses its way before any key is accepted. So after a tritone to an accepted key, the way
  back by `--to` can end an octave away.
- A key has one simpler equivalent. Where six sharps or six flats would both do, a sharp key gets
  the sharps and a flat key the flats.
- An accepted key respells its sections' notes and chord symbols, in every part. A note that's tied
  into or out of such a section keeps the spelling of the tie's start.
- A triple sharp or flat is written out, since respelling it would break rule 3.
- A transposition that would take a note below C-1 or above G9 is refused.

### Bars
- A note, a rest or a chord symbol, even `[N.C.]`, is music, and it takes music to make a bar. So an
  opening or doubled barline makes none, and keys that no music follows are shown at the end of the
  last bar. But a part with no music at all shows its keys as bar 1, with `--bars` too.
- A key may stand between a bar's last note and its barline. `page` shows it in the bar that's
  ending. It's exported in the next bar, and a refusal names that bar.
- A part's only bar is a pickup if it's short.
- `page` counts a bar that `export` would refuse for another reason, such as a late chord symbol.
  A bar that it passes over still counts as the part's first or last.
- `export` writes a key or a time even if it repeats the one in force.

### Accidentals
- An accidental lasts to the next barline or change of signature, in its own octave. A key whose
  signature, once transposed, is the one in force changes no note's sign.
- Keys may stand in a row. The page shows them all and the export only the last, and a note gets its
  sign in both if either needs it. So in Am, `G#4/4`, `key Em`, `key C`, `G4/4` is shown as
  `♯G4/4 (Em 1♯) (C) ♮G4/4`.
- The end of a tie gets no accidental, even in a new key. If it differs from what's in force, the
  next note on that line in the bar always gets one.
- `compare` doesn't count key signatures or chord symbols as accidentals.

### Messages
- The warnings come in this order: `page`'s miscounted bars, offers of simpler keys, accepted keys
  that the result doesn't have, triple signs, notes out of range, and last, one for each part that
  has no music, or has notes but no range. Those about parts follow the parts' order.
- If the warnings can't be written, the exit code is 2, though the music has been printed.
- A refused export or `--bars` gives one reason, and none of the warnings. A mistake in the note
  list is reported ahead of a first bar that no part has.
