// Where the arranger wants the music to go.
part proofs/destinations

import ./intervals { Interval }
import ./keys { Tonality }
import ./scores { Item, Mistake, Part, Score }
import ./transposition { transpose }

pub type Destination = interval(Interval) | key(Tonality)

// The first key in the file. A part with no music may have none.
spec fn opening_key(score: Score) -> Tonality? { first_key_of_parts(score.parts, score.parts.size) }

spec fn first_key_of_parts(parts: [Part], count: Int) -> Tonality? {
  if count <= 0 or count > parts.size { return none }
  items = parts[count - 1].items
  first_key_of_parts(parts, count - 1) else first_key(items, items.size)
}

spec fn first_key(items: [Item], count: Int) -> Tonality? {
  if count <= 0 or count > items.size { return none }
  if first_key(items, count - 1) is some(key) { return key }
  if items[count - 1].symbol is :key(key) { key } else { none }
}

pub fn Destination.interval_from(self, score: Score) -> Interval {
  claim if self is :interval(interval) { succeeds and result == interval }
  claim if self is :key(target) {
    succeeds == (opening_key(score) is some(opening) and opening.is_minor == target.is_minor)
  }

  claim if self is :key(target) and succeeds {
    result.is_the_nearer_way()
      and opening_key(score) is some(opening)
      and opening.tonic.fifths() + result.fifths() == target.tonic.fifths()
  }

  match self {
    :interval(interval) => interval
    :key(target) => interval_from_opening_key(score, target)
  }
}

fn interval_from_opening_key(score: Score, target: Tonality) -> Interval {
  for index, part in score.parts {
    invariant first_key_of_parts(score.parts, index) is none

    for at, item in part.items {
      :key(opening) = item.symbol else continue
      prove every n in at + 1..=part.items.size { first_key(part.items, n) == opening }
      prove every n in index + 1..=score.parts.size {
        first_key_of_parts(score.parts, n) == opening
      }

      if opening.is_minor != target.is_minor {
        reason = "{opening} can't be transposed to {target}, since only one of them is minor"
        fail Mistake { line: item.line, reason }
      }

      return opening.tonic.interval_to(target.tonic)
    }
  }

  fail Mistake { line: 1, reason: "there's no key to start from" }
}

// Going to a key does open the score in that key, and going to the old one restores it.
pub proof fn to_a_key_and_back_restores_the_score(
  start: Score,
  there: Score,
  back: Score,
  home: Tonality,
  target: Tonality,
  away: Interval,
  returning: Interval,
) {
  require opening_key(start) == home
  require Destination.key(target).interval_from(start) returns away, there == transpose(start, away)
  require Destination.key(home).interval_from(there) returns returning
  require back == transpose(there, returning)
  claim opening_key(there) == target
  claim back == start

  first_key_of_parts_moves(start.parts, there.parts, away, start.parts.size)
  prove opening_key(there) is some(key) and key.tonic.fifths() == target.tonic.fifths()
  transposition.up_and_back_restores_the_score(start, there, back, away, returning)
}
