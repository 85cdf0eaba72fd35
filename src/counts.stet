// Counts a part's bars, for both `page` and `export`. They differ only in what they do next: `page`
// passes over a bar that can't be counted and warns of a miscounted one, and `export` refuses both.
import ./accidentals { Mark }
import ./lengths { Length }
import ./pages { Bar }
import ./scores { Note, Symbol, TimeSignature }

// How long a bar is, and how long it should be.
pub data Count { duration: Int, time: TimeSignature, may_be_short: Bool }

// A duration is in 192nds of a quarter note. That's restated here, so that a slip in lengths.stet
// can't change the claims along with the code.
pub spec fn fits_time(duration: Int, time: TimeSignature, may_be_short: Bool) -> Bool {
  whole_note = 4 * 192
  (played, written) = (duration * time.beat_type, whole_note * time.beats)
  played == written or (may_be_short and played < written)
}

// The bar has a time, and notes or rests whose lengths are all known. It's too long, or too short
// and neither first nor last.
pub spec fn is_miscounted(bars: [Bar], at: Int) -> Bool {
  (some(bar), some(time)) = (bars.get(at), time_after(bars, at + 1)) else return false
  has_known_lengths(bar.marks)
    and total_length(bar.marks) != 0
    and not fits_time(total_length(bar.marks), time, may_be_short: at == 0 or at == bars.size - 1)
}

spec fn time_after(bars: [Bar], count: Int) -> TimeSignature? {
  if count <= 0 or count > bars.size { return none }
  opening_time(bars[count - 1]) else time_after(bars, count - 1)
}

spec fn length_of(symbol: Symbol) -> Int? {
  :note(Note { length, .. }) | :rest(length) = symbol else return 0
  Length.parse(length)?.duration()
}

spec fn has_known_lengths(marks: [Mark]) -> Bool {
  every mark in marks { length_of(mark.symbol) is not none }
}

pub spec fn total_length(marks: [Mark]) -> Int { marks.sum(mark => length_of(mark.symbol) else 0) }

// The bar lasts as long as its notes and rests do, or for its whole time if it has none.
pub spec fn span_of(bar: Bar, time: TimeSignature) -> Int {
  if total_length(bar.marks) == 0 { lengths.full_bar(time) } else { total_length(bar.marks) }
}

// Returns each bar's count, which is none if it has no time, or a length that can't be exported.
pub fn of_bars(bars: [Bar]) -> List<Count?> {
  claim result.size == bars.size and every at, count in result { is_count_of(count, bars, at) }

  var counts = List<Count?>(), time: TimeSignature? = none
  for at, bar in bars {
    invariant time == time_after(bars, at)

    time = opening_time(bar) else time
    counts.push(count_bar(bar, time, may_be_short: at == 0 or at == bars.size - 1))
  }

  counts
}

pub spec fn is_count_of(count: Count?, bars: [Bar], at: Int) -> Bool {
  (some(bar), some(time)) = (bars.get(at), time_after(bars, at + 1)) else return count is none
  if not has_known_lengths(bar.marks) { return count is none }
  count is some(found)
    and found.duration == span_of(bar, time)
    and found.time == time
    and found.may_be_short == (at == 0 or at == bars.size - 1)
}

// The last bar may also end with times that no music follows, which don't apply to it.
fn opening_time(bar: Bar) -> TimeSignature? {
  var latest: TimeSignature? = none
  for mark in bar.marks {
    if mark.symbol.is_music() { break }
    if mark.symbol is :time(time) { latest = time }
  }

  latest
}

fn count_bar(bar: Bar, in_force: TimeSignature?, may_be_short: Bool) -> Count? {
  time = try in_force
  total = try add_lengths(bar.marks)

  // A bar of chord symbols alone lasts its whole time, so it's never miscounted.
  Count { duration: if total == 0 { lengths.full_bar(time) } else { total }, time, may_be_short }
}

fn add_lengths(marks: [Mark]) -> Int? {
  claim (result is not none) == has_known_lengths(marks)
  claim if result is some(total) { total == total_length(marks) }

  var total = 0
  for mark in marks {
    if mark.symbol is :note(Note { length, .. }) | :rest(length) {
      total += (try Length.parse(length)).duration()
    }
  }

  total
}

// This is negative for a bar that's shorter than its time.
pub fn Count.excess(self) -> Int { @duration - lengths.full_bar(@time) }

pub fn Count.is_right(self) -> Bool {
  claim result == fits_time(@duration, @time, @may_be_short)

  @excess() == 0 or (@may_be_short and @excess() < 0)
}

// Says what's wrong with a count that isn't right.
pub fn Count.complaint(self) -> Text {
  "it's {lengths.difference(@excess())} than its time, {@time}"
}

pub data MiscountedBar { number: Int, count: Count }

pub MiscountedBar is Shown {
  fn text(self) -> Text { "bar {@number}: {@count.complaint()}" }
}

pub fn first_miscounted(bars: [Bar]) -> MiscountedBar? {
  claim if result is none {
    every at in 0..bars.size { not is_miscounted(bars, at) }
  }

  claim if result is some(found) {
    is_miscounted(bars, found.number - 1)
      and every at in 0..found.number - 1 { not is_miscounted(bars, at) }
  }

  for at, counted in of_bars(bars) {
    if counted is some(count) and not count.is_right() {
      return MiscountedBar { number: at + 1, count }
    }
  }

  none
}
