fn duration_of(text: Str) -> Int? { Length.parse(text)?.duration() }

test "just the listed lengths are read, and each lasts its exact share of a whole note" {
  for number in 1..=200 {
    for dots in 0..=3 {
      duration = duration_of("{number}{".".repeat(dots)}")
      is_listed = ([1, 2, 4, 8, 16, 32, 64].has(number) and dots <= 2)
        or ([3, 6, 12, 24, 48].has(number) and dots == 0)
      expect (duration is not none) == is_listed
      if duration is some(share) { expect share * number == [768, 1152, 1344][dots] }
    }
  }
}

expect Length.parse("12") == Length { shape: :eighth, is_triplet: true }
expect Length.parse("18446744073709551620") is none

expect full_bar(TimeSignature { beats: 6, beat_type: 8 }) == duration_of("2.")
expect [288, 64, 1536].map(fraction) == ["3/8", "1/12", "2/1"]
