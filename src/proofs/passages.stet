// A passage's music is that of a slice of the bars, and laying it out only drops barlines.
part of passages

proof fn is_a_slice(passage: Passage, bars: [Bar]) {
  claim passage.music_of(bars)
    == if passage.first > bars.size {
      []
    } else {
      music_in(marks_in(bars[passage.first - 1..min(passage.last, bars.size)]))
    }

  if bars.size > 0 { is_a_slice(passage, bars[..bars.size - 1]) }
}

proof fn barlines_are_silent(items: [Item], marks: [Mark]) {
  require marks.size == items.size, every at, item in items { marks[at].symbol == item.symbol }
  claim music_in(pages.without_barlines(marks)) == music_in_items(items)

  if items.size > 0 {
    barlines_are_silent(items[..items.size - 1], marks[..marks.size - 1])
  }
}
