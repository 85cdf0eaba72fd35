// Finds the bars that don't fit their time.
import ./lengths { Length }
import ./pages { Bar }
import ./scores { Note, TimeSignature }

// `excess` is negative for a bar that's too short.
pub data Miscount { excess: Int, time: TimeSignature }

pub Miscount is Shown {
  fn text(self) -> Text { "it's {lengths.difference(@excess)} than its time, {@time}" }
}

pub spec fn fits_time(duration: Int, time: TimeSignature, may_be_short: Bool) -> Bool {
  (played, written) = (duration * time.beat_type, 768 * time.beats)
  played == written or (may_be_short and played < written)
}

pub fn Miscount.of(duration: Int, time: TimeSignature, may_be_short: Bool) -> Miscount? {
  claim (result is none) == fits_time(duration, time, may_be_short)

  excess = duration - lengths.full_bar(time)
  if excess > 0 or (excess < 0 and not may_be_short) { Miscount { excess, time } } else { none }
}

pub data MiscountedBar { number: Int, miscount: Miscount }

pub MiscountedBar is Shown {
  fn text(self) -> Text { "bar {@number}: {@miscount}" }
}

// The bar can be counted, and it's too long, or too short and neither first nor last.
pub spec fn is_miscounted(bars: [Bar], at: Int) -> Bool {
  bar = bars.get(at) else return false
  (some(time), some(duration)) = (time_after(bars, at + 1), duration_of(bar)) else return false
  not fits_time(duration, time, may_be_short: at == 0 or at == bars.size - 1)
}

spec fn time_after(bars: [Bar], count: Int) -> TimeSignature? {
  if count <= 0 or count > bars.size { return none }
  opening_time(bars[count - 1]) else time_after(bars, count - 1)
}

pub fn first_in(bars: [Bar]) -> MiscountedBar? {
  claim if result is none {
    every at in 0..bars.size { not is_miscounted(bars, at) }
  }

  claim if result is some(found) {
    is_miscounted(bars, found.number - 1)
      and every at in 0..found.number - 1 { not is_miscounted(bars, at) }
  }

  var in_force: TimeSignature? = none
  for at, bar in bars {
    invariant in_force == time_after(bars, at)

    in_force = opening_time(bar) else in_force
    (some(time), some(duration)) = (in_force, duration_of(bar)) else continue
    may_be_short = at == 0 or at == bars.size - 1
    if Miscount.of(duration, time, may_be_short) is some(miscount) {
      return MiscountedBar { number: at + 1, miscount }
    }
  }

  none
}

// The last bar may also end with times that no music follows, which don't apply to it.
fn opening_time(bar: Bar) -> TimeSignature? {
  var latest: TimeSignature? = none
  for mark in bar.marks {
    if mark.symbol.is_music() { break }
    if mark.symbol is :time(time) { latest = time }
  }

  latest
}

// Returns none if the bar has no note or rest, or has a length that can't be exported.
fn duration_of(bar: Bar) -> Int? {
  var total = 0
  for mark in bar.marks {
    if mark.symbol is :note(Note { length, .. }) | :rest(length) {
      total += (try Length.parse(length)).duration()
    }
  }

  if total == 0 { none } else { total }
}
