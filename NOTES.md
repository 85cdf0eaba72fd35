# Notes

## Open questions
- **What should a tie between two spellings do,** as in `G#4/2~ | Ab4/2`? Respelling one end breaks
  rule 3, and leaving it breaks rule 2. So the file is refused, with the line to mend.
- **What are the saved accidentals measured against?** The old module prints no page. So both
  versions are laid out by the same rules, each in its own key. An old key that nobody prints, such
  as A# major, gets the signature of its flat equivalent, so that the saving isn't inflated.
- **Does a part need several notes at once?** The spec says "a simple note list", so a part is one
  voice. A piano or a bandoneon takes a part for each voice.

## Rules that must always hold
1. Every note sounds at exactly the same pitch as in the old transposition.
2. Tied notes always share one spelling.
3. Transposing up and back restores my spelling, unless I have accepted a simpler equivalent key.
4. A player who follows the key signature, the ties and the bar's accidentals plays the right notes.
5. Every note outside an instrument's range is flagged, and no other.
