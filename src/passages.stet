// A run of bars that's shown by itself.
part proofs/passages

import ./accidentals { Mark }
import ./keys { Tonality }
import ./pages { Bar, marks_in }
import ./scores { Item, Symbol }

// Bars are numbered from 1, and both ends are included.
pub data Passage { first: Int, last: Int } where 1 <= first <= last

pub Passage is Shown {
  fn text(self) -> Text { "{@first}-{@last}" }
}

pub Passage is FromText {
  misfit = "must be a bar from 1 up, such as 5, or a first and a last bar in order, such as 5-8"

  // A number that's too large to hold is read as the largest size, which no part reaches either.
  fn read(text: Str) -> Passage? {
    (start, end) = text.cut('-')
    first = try start.parse_size_clamped()
    last = try (end else start).parse_size_clamped()
    if 1 <= first <= last { Passage { first, last } } else { none }
  }
}

// The notes, rests and chord symbols, in order.
spec fn music_in(marks: [Mark]) -> [Symbol] { marks.flat_map(mark => as_music(mark.symbol)) }

spec fn music_in_items(items: [Item]) -> [Symbol] { items.flat_map(item => as_music(item.symbol)) }

spec fn as_music(symbol: Symbol) -> [Symbol] {
  if symbol is :note(_) | :rest(_) | :chord(_) | :no_chord { [symbol] } else { [] }
}

// The music of the bars whose numbers are in the passage.
spec fn Passage.music_of(self, bars: [Bar]) -> [Symbol] {
  last = bars.last() else return []
  @music_of(bars[..bars.size - 1])
    + if @first <= bars.size <= @last { music_in(last.marks) } else { [] }
}

// Returns those of the passage's bars that a part has. They're laid out afresh, since the player
// sees nothing before them, and so can't know the sign of a note that's tied in.
pub fn Passage.lay_out(self, bars: [Bar]) -> List<Bar> {
  claim music_in(marks_in(result)) == @music_of(bars)

  items = @items(bars)
  proof barlines_are_silent(items, accidentals.mark_accidentals(items))
  pages.lay_out(items)
}

// The passage as a part of its own, which opens with the key in force.
fn Passage.items(self, bars: [Bar]) -> List<Item> {
  claim music_in_items(result) == @music_of(bars)

  proof is_a_slice(self, bars)
  if @first > bars.size { return [] }
  (before, chosen) = (bars[..@first - 1], bars[@first - 1..min(@last, bars.size)])

  var items = List<Item>()
  if not begins_with_key(chosen[0]) and last_key(before) is some(key) {
    items.push(item_of(:key(key)))
  }

  for at, bar in chosen {
    invariant music_in_items(items) == music_in(marks_in(chosen[..at]))

    for done, mark in bar.marks {
      invariant music_in_items(items)
        == music_in(marks_in(chosen[..at])) + music_in(bar.marks[..done])

      items.push(item_of(mark.symbol))
    }

    items.push(item_of(:barline))
  }

  items
}

fn begins_with_key(bar: Bar) -> Bool { bar.marks.first()?.symbol is some(:key(_)) }

fn last_key(bars: [Bar]) -> Tonality? {
  for bar in reverse bars {
    for mark in reverse bar.marks {
      if mark.symbol is :key(key) { return key }
    }
  }

  none
}

// A page doesn't use a symbol's place in the file.
fn item_of(symbol: Symbol) -> Item { Item { line: 0, before: "", symbol } }
