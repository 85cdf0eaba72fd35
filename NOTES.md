# Notes

## Open questions
- **Should names that only look alike be the same?** `Bandoneón` can be typed with ó as one
  character or as two. `page` prints different text for them, so they're two parts. If the second
  has notes and no range, it gets that warning.

## Rules that must always hold
1. Every note sounds at exactly the same pitch as in the old transposition.
2. Tied notes always share one spelling.
3. Transposing up and back restores my spelling, unless I have accepted a simpler equivalent key.
4. A player who follows the key signature, the ties and the bar's accidentals plays the right notes.
   No accidental is printed that every such player could do without.
5. Every note outside an instrument's range is flagged, and no other.
6. When a run succeeds, each note is within its part's range, or is flagged, or is in a part that
   I'm warned has no range.
7. The kind of line break that I use never changes which notes are read, or how they're transposed.

## Other rules
- Spacing, line breaks, comments and ranges are written back as they were.
- A part is one voice. A piano or a bandoneon takes a part for each voice.
- Two parts have the same name if `page` prints them alike. So spacing doesn't count, capitals do,
  and all control characters count as one. The message gives the second part's line.
- All that follows `part` on its line is the name, even if it looks like a range.
- Each part that has a note and no range gets one warning. These come last, in the parts' order.
- If the warnings can't be written, the exit code is 2, though the music has been printed.
- A tie between two spellings, as in `G#4/2~ | Ab4/2`, is refused, with the line to mend.
- Notes and ranges are both at written pitch. A range includes its ends, and goes by sound.
- An accepted key respells its sections' notes and chord symbols, in every part. A note that's tied
  into or out of such a section keeps the spelling of the tie's start.
- A key has one simpler equivalent. Where six sharps or six flats would both do, a sharp key gets
  the sharps and a flat key the flats.
- If `--up`, `--down` or `--to` is repeated, the last one counts.
- Accepting a key that the result doesn't have is only a warning.
- A triple sharp or flat is written out, since respelling it would break rule 3.
- An accidental lasts to the next barline or key change, in its own octave.
- The end of a tie gets no accidental. If it differs from what's in force, the next note on that
  line in the bar always gets one.
- Key signatures and chord symbols don't count as accidentals.
- The lengths of bars aren't checked.
- A note, a rest or a chord symbol, even `[N.C.]`, is enough to make a bar. An opening or doubled
  barline is not. Nor are keys that no music follows, which are shown at the end of the last bar. A
  part with no music at all shows its keys as bar 1.
- A transposition that would take a note below C-1 or above G9 is refused, as the old one is.
- A chord symbol with an unknown quality is refused, so that `[Do7]` isn't read as a chord on D.
