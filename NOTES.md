# Notes

## Open questions
- **What if keys in a row, in mid-bar, come back to the signature in force?** In Am, take `G#4/4`,
  `key Em`, `key C`, `G4/4`. On the page, Em ends the sharp. But only C is exported, so that player
  would play G# again. To keep rules 4 and 9, a note gets a sign in both if either needs it, and the
  page is `♯G4/4 (Em 1♯) (C) ♮G4/4`. Would you rather have such keys refused?

## Rules that must always hold
1. Every note sounds at exactly the same pitch as in the old transposition.
2. Tied notes always share one spelling.
3. Transposing up and back restores my spelling, unless I have accepted a simpler equivalent key.
4. A player who reads only the printed signatures, ties and accidentals plays the right notes.
   No accidental is printed that every such player could do without.
5. Every note outside an instrument's range is flagged, and no other.
6. When a run succeeds, each note is within its part's range, or is flagged, or is in a part that
   I'm warned has no range.
7. The kind of line break that I use never changes which notes are read, or how they're transposed.
8. In an exported score, each bar starts at the same moment in every part, and every bar but the
   first and last fills its time exactly.
9. The export has just the notes that `shift` gives, in order, with the same spellings, lengths and
   ties, and just the accidentals that `page` shows.
10. With `--bars`, I see just the notes, rests and chord symbols of those bars, in order.
11. `page` warns of a part's bar lengths just when a bar that it can count is miscounted.

## Other rules
- Spacing, line breaks, comments and ranges are written back as they were.
- Between a comment's `%` and a `|`, a tab or a no-break space counts as a space.
- A part is one voice. A piano or a bandoneon takes a part for each voice.
- Two parts have the same name if `page` prints them alike. So spacing doesn't count, capitals do,
  and all control characters count as one. The message gives the second part's line. Names that only
  look alike, such as `Bandoneón` with ó as one character and as two, are two names.
- All that follows `part` on its line is the name, even if it looks like a range or music.
- Each part that has a note and no range gets one warning, and so does each that has no note, rest
  or chord symbol. `[N.C.]` counts as one. These warnings come last, in the parts' order.
- If the warnings can't be written, the exit code is 2, though the music has been printed.
- A tie between two spellings, as in `G#4/2~ | Ab4/2`, is refused, with the line to mend.
- Notes and ranges are both at written pitch. A range includes its ends, and goes by sound.
- An accepted key respells its sections' notes and chord symbols, in every part. A note that's tied
  into or out of such a section keeps the spelling of the tie's start.
- A key has one simpler equivalent. Where six sharps or six flats would both do, a sharp key gets
  the sharps and a flat key the flats.
- If `--up`, `--down`, `--to` or `--bars` is repeated, the last one counts, and the others aren't
  checked.
- `--to` chooses its way before any key is accepted. So after a tritone to an accepted key, the way
  back by `--to` can end an octave away.
- Parts may open in different keys, or change key in different bars, with no warning.
- Accepting a key that the result doesn't have is only a warning.
- A triple sharp or flat is written out, since respelling it would break rule 3.
- An accidental lasts to the next barline or change of signature, in its own octave. A key whose
  signature, once transposed, is the one in force changes no note's sign.
- The end of a tie gets no accidental, even in a new key. If it differs from what's in force, the
  next note on that line in the bar always gets one. A note that's tied into the bars of `--bars` is
  a fresh note, since the singer starts there.
- Key signatures and chord symbols don't count as accidentals.
- `page` counts a bar that `export` would refuse for another reason, such as a late chord symbol.
  A bar that it passes over still counts as the part's first or last.
- A note, a rest or a chord symbol, even `[N.C.]`, is enough to make a bar. An opening or doubled
  barline is not. Nor are keys that no music follows, which are shown at the end of the last bar. A
  part with no music at all shows its keys as bar 1.
- A transposition that would take a note below C-1 or above G9 is refused, as the old one is.
- A chord symbol with an unknown quality is refused, so that `[Do7]` isn't read as a chord on D.
- A run of signs in a quality may mix `b` and `#`, so `[C7b#]` is read and `[Cmb#]` is refused.
- A time is one word with no leading zeros, so `time 2 / 4` and `time 02/4` are refused.
- A `time` line between a bar's last note and its barline is refused, though a key may stand there.
- A key just before a barline is shown by `page` in the bar that's ending. It's exported in the next
  bar, and a refusal names that bar.
- A part's second `clef` line is refused, even if it names the same clef.
- `export` writes a key or a time even if it repeats the one in force.
- Parts may have different times, such as 3/4 and 6/8, so long as their bars are equally long.
- A bar of chord symbols alone lasts its whole time, so it can't be a pickup or a short last bar.
- A part's only bar is a pickup if it's short.
- When only one of two parts has a bar, `export` names the later part, even if that one lacks it.
- A refused export gives one reason, and none of the warnings.
- XML can't hold U+FFFE or U+FFFF, so in a name they're exported as U+FFFD, like control characters.
- A number in `--bars` may have leading zeros, and may be of any size.
- `--bars` counts bars as `page` does, so a part of keys alone has a bar 1.
- A first bar that no part has is refused with none of the warnings. A mistake in the note list is
  reported ahead of it.
