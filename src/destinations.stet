// Where the arranger wants the music to go.
import ./intervals { Interval }
import ./keys { Tonality }
import ./scores { Mistake, Score }

pub type Destination = interval(Interval) | key(Tonality)

pub fn Destination.interval_from(self, score: Score) -> Interval {
  claim if self is :interval(interval) { succeeds and result == interval }

  match self {
    :interval(interval) => interval
    :key(target) => interval_from_opening_key(score, target)
  }
}

fn interval_from_opening_key(score: Score, target: Tonality) -> Interval {
  for part in score.parts {
    for item in part.items {
      :key(opening) = item.symbol else continue
      if opening.is_minor != target.is_minor {
        reason = "{opening} can't be transposed to {target}, since only one of them is minor"
        fail Mistake { line: item.line, reason }
      }

      return opening.tonic.interval_to(target.tonic)
    }
  }

  fail Mistake { line: 1, reason: "there's no key to start from" }
}
