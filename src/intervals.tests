test "each name has its letters and semitones" {
  for (name, letters, semitones) in [
    ("P1", 0, 0),
    ("A1", 0, 1),
    ("d2", 1, 0),
    ("m2", 1, 1),
    ("M2", 1, 2),
    ("A2", 1, 3),
    ("dd3", 2, 1),
    ("m3", 2, 3),
    ("M3", 2, 4),
    ("P4", 3, 5),
    ("A4", 3, 6),
    ("AA4", 3, 7),
    ("dd5", 4, 5),
    ("d5", 4, 6),
    ("P5", 4, 7),
    ("m6", 5, 8),
    ("M6", 5, 9),
    ("d7", 6, 9),
    ("m7", 6, 10),
    ("M7", 6, 11),
    ("P8", 7, 12),
    ("m10", 9, 15),
    ("P15", 14, 24),
  ] {
    expect Interval.parse(name) == Interval { letters, semitones }
  }
}

test "what isn't an interval upward is refused" {
  name = each("", "3", "m", "P3", "M5", "m4", "P0", "M-2", "m3x", "é3", "d1", "dd2", "M100")
  expect Interval.parse(name) is none
}
