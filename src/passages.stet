// A run of bars that's shown by itself.
import ./keys { Tonality }
import ./pages { Bar }
import ./scores { Item, Symbol }

// Bars are numbered from 1, and both ends are included.
pub data Passage { first: Int, last: Int } where 1 <= first <= last

pub Passage is Shown {
  fn text(self) -> Text { "{@first}-{@last}" }
}

pub Passage is FromText {
  misfit = "must be a bar from 1 up, such as 5, or a first and a last bar in order, such as 5-8"

  // A number that's too large to hold is read as the largest size, which no part reaches either.
  fn read(text: Str) -> Passage? {
    (start, end) = text.cut('-')
    first = try start.parse_size_clamped()
    last = try (end else start).parse_size_clamped()
    if 1 <= first <= last { Passage { first, last } } else { none }
  }
}

// Returns those of the passage's bars that a part has. They're laid out afresh, since the player
// sees nothing before them, and so can't know the sign of a note that's tied in.
pub fn Passage.lay_out(self, bars: [Bar]) -> List<Bar> {
  if @first > bars.size { return [] }
  (before, chosen) = (bars[..@first - 1], bars[@first - 1..min(@last, bars.size)])

  var items = List<Item>()
  if not begins_with_key(chosen[0]) and last_key(before) is some(key) {
    items.push(item_of(:key(key)))
  }

  for bar in chosen {
    for mark in bar.marks { items.push(item_of(mark.symbol)) }
    items.push(item_of(:barline))
  }

  pages.lay_out(items)
}

fn begins_with_key(bar: Bar) -> Bool { bar.marks.first()?.symbol is some(:key(_)) }

fn last_key(bars: [Bar]) -> Tonality? {
  for bar in reverse bars {
    for mark in reverse bar.marks {
      if mark.symbol is :key(key) { return key }
    }
  }

  none
}

// A page doesn't use a symbol's place in the file.
fn item_of(symbol: Symbol) -> Item { Item { line: 0, before: "", symbol } }
