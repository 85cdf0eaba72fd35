import ./helpers { Letters, Semitones, Step, note_list, simpler_keys }
import ./intervals { Interval }
import ./legacy { Legacy }

// Counts the notes that have a sign in front, on each part's page of a note list.
fn signs_on_pages(text: Str) -> List<Int> {
  page(Legacy.read_score(text)).split_text("\n\n").map(part => part.words().list().count(word => {
    word.starts_with("♯") or word.starts_with("♭") or word.starts_with("♮")
  }))
}

fn tally(in_old: Int, in_new: Int) -> Text {
  if in_new > in_old { return "{in_old} old, {in_new} new, {in_new - in_old} more" }
  "{in_old} old, {in_new} new, {in_old - in_new} saved"
}

test "compare counts the accidentals that are on each version's pages" (
  steps: List<Step>,
  letters: Letters,
  semitones: Semitones,
  accepts: Bool,
) {
  text = note_list(steps + steps.reversed())
  accepted = if accepts { simpler_keys() } else { [] }
  both = Comparison.of(text, :interval(Interval { letters, semitones }), accepted)

  // These are the only keys of the old module's that have more than seven sharps.
  old_text = "{Legacy.transpose(text, semitones)}"
    .replace("key D#\n", "key Eb\n")
    .replace("key G#\n", "key Ab\n")
    .replace("key A#\n", "key Bb\n")
  (in_old, in_new) = (signs_on_pages(old_text), signs_on_pages("{both.new_score}"))

  var expected = List<Text>()
  for at, count in in_old { expected.push("  accidentals: {tally(count, in_new[at])}") }
  expected.push("Accidentals in all parts: {tally(in_old.sum(), in_new.sum())}")
  expect compare(both).lines().filter(line => line.contains(" old, ")).join("\n")
    == expected.join("\n")
}

// Cuts a passage out of one part's printed page. A bar's line is "  bar N: " and then its words.
fn cut_from(part_text: Str, first: Int, last: Int) -> Text {
  lines = part_text.lines()
  var text = "{lines[0]}\n", key = ""
  for number in 1..lines.size {
    music = lines[number].trim_prefix("  bar {number}: ")
    opening = if number == first and not music.starts_with("(") { "{key} " } else { "" }
    if first <= number <= last { text.add("  bar {number}: {opening}{music}\n") }
    if music.cut_last('(').1 is some(rest) { key = "({rest.cut(')').0})" }
  }

  text
}

fn without_accidentals(text: Str) -> Text {
  text.split(' ')
    .map(word => {
      word.trim_prefix("♮").trim_prefix("♯♯").trim_prefix("♯").trim_prefix("♭♭").trim_prefix("♭")
    })
    .join(" ")
}

test "every passage is those bars of the full page, and only a tie can change its accidentals" (
  steps: List<Step>,
  has_ties: Bool,
) {
  text = note_list(steps + steps.reversed()).replace("|\n", "|\ntime 3/4\n")
  score = Legacy.read_score(if has_ties { text } else { text.replace("~", "") })
  parts = page(score).split_text("\n\n").list()
  longest = parts.map(part => part.count("  bar ")).max() else panic("there's a part")

  for first in 1..=longest {
    for last in first..=longest + 1 {
      shown = excerpt(score, Passage { first, last })
      expected = parts.map(part => cut_from(part, first, last)).join("\n")
      expect without_accidentals(shown) == without_accidentals(expected)
      if not has_ties { expect shown == expected }
    }
  }

  expect excerpt(score, Passage { first: longest + 1, last: longest + 1 }) fails NoSuchBar {
    longest,
  }
}
