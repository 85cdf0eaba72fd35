// A part as its player sees it: in bars, with only the accidentals that are needed.
import ./accidentals { Mark, mark_accidentals }
import ./scores { Item }

pub data Bar { marks: List<Mark> = [] }

pub fn lay_out(items: [Item]) -> List<Bar> {
  claim marks_in(result) == without_barlines(mark_accidentals(items))

  // Only a part with no music at all can have a bar of nothing but keys and times.
  claim result.size == 1 or every bar in result { has_more_than_signatures(bar) }

  into_bars(mark_accidentals(items))
}

pub spec fn marks_in(bars: [Bar]) -> [Mark] { bars.flat_map(bar => bar.marks) }

spec fn has_more_than_signatures(bar: Bar) -> Bool {
  any mark in bar.marks { mark.symbol is not :key(_) | :time(_) }
}

pub spec fn without_barlines(marks: [Mark]) -> [Mark] {
  marks.filter(mark => mark.symbol is not :barline)
}

fn into_bars(take marks: List<Mark>) -> List<Bar> {
  claim marks_in(result) == without_barlines(old marks)
  claim result.size == 1 or every bar in result { has_more_than_signatures(bar) }

  var bars = List<Bar>(), bar = Bar {}, has_music = false
  for at, mark in take marks {
    invariant marks_in(bars) + bar.marks == without_barlines((old marks)[..at])
    invariant every done in bars { has_more_than_signatures(done) }
    invariant if has_music { has_more_than_signatures(bar) }

    // An opening or doubled barline doesn't make a bar, or the bar numbers would be off.
    if mark.symbol is not :barline {
      if mark.symbol.is_music() { has_music = true }
      bar.marks.push(mark)
    } else if has_music {
      bars.push(replace(edit bar, Bar {}))
      has_music = false
    }
  }

  // Keys and times that no music follows go at the end of the last bar, if there is one.
  if not has_music and not bars.is_empty() {
    bars[bars.size - 1].marks.append(bar.marks)
  } else if not bar.marks.is_empty() {
    bars.push(bar)
  }

  bars
}
