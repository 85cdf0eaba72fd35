// What the command prints for people to read.
import ./comparison { Comparison }
import ./notation { bar_text }
import ./pages { Bar }
import ./passages { Passage }
import ./ranges
import ./scores { Item, Part, Score }

pub fn page(score: Score) -> Text {
  score.parts.map(part => part_page(part, shown_bars(part.items), first_number: 1)).join("\n")
}

// No part has a passage's first bar. `longest` is the most bars that any of them has.
pub data NoSuchBar { longest: Int }

pub NoSuchBar is Shown {
  fn text(self) -> Text {
    "--bars starts after the end: the longest part has {@longest.with_noun("bar", "bars")}"
  }
}

// The page, with just the passage's bars.
pub fn excerpt(score: Score, passage: Passage) -> Text {
  claim succeeds == any part in score.parts { passage.first <= shown_bars(part.items).size }

  var texts = List<Text>(), longest = 0
  for part in score.parts {
    bars = shown_bars(part.items)
    longest = max(longest, bars.size)
    texts.push(part_page(part, passage.lay_out(bars), first_number: passage.first))
  }

  if passage.first > longest { fail NoSuchBar { longest } }
  texts.join("\n")
}

fn part_page(part: Part, bars: [Bar], first_number: Int) -> Text {
  var text = "{part.title()}\n"
  for at, bar in bars { text.add("  bar {first_number + at}: {bar_text(bar)}\n") }
  text
}

// Reports don't show times, so a part that has nothing else has no bar.
fn shown_bars(items: [Item]) -> List<Bar> {
  var bars = pages.lay_out(items)
  for edit bar in bars { bar.marks.retain(mark => mark.symbol is not :time(_)) }
  bars.retain(bar => not bar.marks.is_empty())
  bars
}

type AccidentalCounts { in_old: Int = 0, in_new: Int = 0 }

AccidentalCounts is Shown {
  fn text(self) -> Text {
    saved = @in_old - @in_new
    difference = if saved < 0 { "{-saved} more" } else { "{saved} saved" }
    "{@in_old} old, {@in_new} new, {difference}"
  }
}

pub fn compare(both: Comparison) -> Text {
  var text = "", total = AccidentalCounts {}
  for at, part in both.new_score.parts {
    old_bars = shown_bars(both.old_score.parts[at].items.map(with_printable_key))
    new_bars = shown_bars(part.items)
    counts = AccidentalCounts {
      in_old: count_accidentals(old_bars),
      in_new: count_accidentals(new_bars),
    }

    total.in_old += counts.in_old
    total.in_new += counts.in_new

    // A Comparison can't be made unless every part sounds the same.
    notes = part.items.count(item => item.symbol is :note(_))
    text.add("{part.title()}\n")
    text.add("  sound: the same, in {notes.with_noun("note", "notes")}\n")
    text.add("  accidentals: {counts}\n")
    text.add(range_lines(part))
    text.add(appearance_lines(old_bars, new_bars))
    text.add("\n")
  }

  text + "Accidentals in all parts: {total}\n"
}

// The old module names keys such as A# major, which has ten sharps. A copyist would give that the
// signature of Bb, so we do too, and don't count accidentals that nobody would have printed.
fn with_printable_key(item: Item) -> Item {
  if item.symbol is :key(key)
      and key.signature() > 7
      and key.simpler_equivalent() is some(simpler) {
    return Item { ..item, symbol: :key(simpler) }
  }

  item
}

fn count_accidentals(bars: [Bar]) -> Int {
  bars.sum(bar => bar.marks.count(mark => mark.has_accidental))
}

fn range_lines(part: Part) -> Text {
  range = part.range else return "  range: none given\n"
  flags = ranges.flags(part)
  var text = "  range: {range}, with {flags.size.with_noun("note", "notes")} outside\n"
  for flag in flags { text.add("    {flag}\n") }
  text
}

fn appearance_lines(old_bars: [Bar], new_bars: [Bar]) -> Text {
  var differences = List<Text>()
  for at, new_bar in new_bars {
    if old_bars[at] != new_bar {
      (old_text, new_text) = (bar_text(old_bars[at]), bar_text(new_bar))
      differences.push("    bar {at + 1} old: {old_text}\n    bar {at + 1} new: {new_text}\n")
    }
  }

  "  appearance: differs in {differences.size} of {new_bars.size.with_noun("bar", "bars")}\n"
    + differences.join("")
}
