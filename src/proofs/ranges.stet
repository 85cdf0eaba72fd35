// Laying a part out drops its barlines, which changes no flag.
part of ranges

proof fn barlines_are_playable(items: [Item], marks: [Mark], range: InstrumentRange) {
  require marks.size == items.size, every at, item in items { marks[at].symbol == item.symbol }
  claim unplayable_marks(pages.without_barlines(marks), range) == unplayable_items(items, range)

  if items.size > 0 {
    barlines_are_playable(items[..items.size - 1], marks[..marks.size - 1], range)
  }
}
