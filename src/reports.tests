import ./helpers { Letters, Semitones, Step, note_list, simpler_keys }
import ./intervals { Interval }
import ./legacy { Legacy }

// Counts the notes that have a sign in front, on each part's page of a note list.
fn signs_on_pages(text: Str) -> List<Int> {
  page(Legacy.read_score(text)).split_text("\n\n").map(part => part.words().list().count(word => {
    word.starts_with("♯") or word.starts_with("♭") or word.starts_with("♮")
  }))
}

fn tally(in_old: Int, in_new: Int) -> Text {
  if in_new > in_old { return "{in_old} old, {in_new} new, {in_new - in_old} more" }
  "{in_old} old, {in_new} new, {in_old - in_new} saved"
}

test "compare counts the accidentals that are on each version's pages" (
  steps: List<Step>,
  letters: Letters,
  semitones: Semitones,
  accepts: Bool,
) {
  text = note_list(steps + steps.reversed())
  accepted = if accepts { simpler_keys() } else { [] }
  both = Comparison.of(text, :interval(Interval { letters, semitones }), accepted)

  // These are the only keys of the old module's that have more than seven sharps.
  old_text = "{Legacy.transpose(text, semitones)}"
    .replace("key D#\n", "key Eb\n")
    .replace("key G#\n", "key Ab\n")
    .replace("key A#\n", "key Bb\n")
  (in_old, in_new) = (signs_on_pages(old_text), signs_on_pages("{both.new_score}"))

  var expected = List<Text>()
  for at, count in in_old { expected.push("  accidentals: {tally(count, in_new[at])}") }
  expected.push("Accidentals in all parts: {tally(in_old.sum(), in_new.sum())}")
  expect compare(both).lines().filter(line => line.contains(" old, ")).join("\n")
    == expected.join("\n")
}
