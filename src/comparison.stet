// A note list transposed both ways. Nothing can be proved about the Python, so its answer is
// compared with ours on every run, and all that the command prints comes from a Comparison.
import ./destinations { Destination }
import ./keys { Tonality }
import ./legacy { Legacy }
import ./scores { Part, Score, Symbol, titles_differ }
import ./ties
import ./transposition

pub type Comparison { pub readonly old_score: Score, pub readonly new_score: Score }
  claim scores_sound_alike(@old_score, @new_score)
  claim every part in @new_score.parts { ties.share_spelling(part.items) }
  claim titles_differ(@new_score.parts)

// The two transpositions don't sound alike, so one of them has a bug.
pub data Disagreement {}

pub fn Comparison.of(text: Str, destination: Destination, accepted: [Tonality] = []) -> Comparison {
  // Both scores come from this text, by the interval that was asked for.
  claim if succeeds {
    any Legacy.read_score(read_text) returned original {
      interval = destination.interval_from(original)
      read_text == text
        and result.new_score == transposition.transpose(original, interval, accepted)
        and Legacy.transpose(text, interval.semitones) returned result.old_score
    }
  }

  // Once the old transposition has answered, nothing is blamed on the note list.
  claim if Legacy.transpose returned _ { succeeds or fails Disagreement }

  original = Legacy.read_score(text)
  scores.check_titles(original.parts)
  for part in original.parts { ties.check_spelling(part.items) }

  interval = destination.interval_from(original)
  old_score = Legacy.transpose(text, interval.semitones)
  new_score = transposition.transpose(original, interval, accepted)
  if not scores_sound_alike(old_score, new_score) { fail Disagreement {} }
  Comparison { old_score, new_score }
}

fn scores_sound_alike(a: Score, b: Score) -> Bool {
  a.parts.size == b.parts.size
    and every at, part in a.parts { parts_sound_alike(part, b.parts[at]) }
}

fn parts_sound_alike(a: Part, b: Part) -> Bool {
  a.items.size == b.items.size
    and every at, item in a.items { symbols_sound_alike(item.symbol, b.items[at].symbol) }
}

fn symbols_sound_alike(first: Symbol, second: Symbol) -> Bool {
  match first {
    :note(a) => second is :note(b)
      and a.pitch.sound() == b.pitch.sound()
      and a.length == b.length
      and a.is_tied == b.is_tied
    :chord(a) => second is :chord(b)
      and a.root.pitch_class() == b.root.pitch_class()
      and a.quality == b.quality
      and a.bass?.pitch_class() == b.bass?.pitch_class()
    :key(a) => second is :key(b)
      and a.tonic.pitch_class() == b.tonic.pitch_class()
      and a.is_minor == b.is_minor
    :rest(_) | :no_chord | :time(_) | :barline => first == second
  }
}
