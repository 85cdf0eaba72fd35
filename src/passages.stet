// A run of bars that's shown by itself.

// Bars are numbered from 1, and both ends are included.
pub data Passage { first: Int, last: Int } where 1 <= first <= last

pub Passage is Shown {
  fn text(self) -> Text { "{@first}-{@last}" }
}

pub Passage is FromText {
  misfit = "must be a bar from 1 up, such as 5, or a first and a last bar in order, such as 5-8"

  // A number that's too large to hold is read as the largest size, which no part reaches either.
  fn read(text: Str) -> Passage? {
    (start, end) = text.cut('-')
    first = try start.parse_size_clamped()
    last = try (end else start).parse_size_clamped()
    if 1 <= first <= last { Passage { first, last } } else { none }
  }
}
