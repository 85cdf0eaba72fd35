// A score whose bars have been counted, so that its parts can be played together.
import ./changes { Change }
import ./counts
import ./lengths
import ./measures { Flaw, Measure, keep_their_lengths, notes_of_events, notes_of_marks }
import ./pages { Bar }
import ./scores { Clef, Part, Score }

pub data ExportedPart { title: Text, clef: Clef, measures: List<Measure> }

pub type Export { pub readonly parts: List<ExportedPart> }
  claim every part in @parts { keeps_time(part.measures) }
  // Each bar starts at the same moment in every part, and the parts end together.
  claim every one in @parts {
    every other in @parts {
      one.measures.size == other.measures.size and every bars in 0..=one.measures.size {
        elapsed(one.measures, bars) == elapsed(other.measures, bars)
      }
    }
  }

// How long it takes to play the first few bars.
spec fn elapsed(all: [Measure], bars: Int) -> Int {
  if bars <= 0 or bars > all.size { return 0 }
  elapsed(all, bars - 1) + all[bars - 1].span()
}

// No bar is longer than its time, and only the first and the last may be shorter.
spec fn keeps_time(all: [Measure]) -> Bool {
  every at, measure in all {
    counts.fits_time(measure.span(), measure.count.time, at == 0 or at == all.size - 1)
  }
}

spec fn are_equally_long(one: [Measure], other: [Measure]) -> Bool {
  one.size == other.size and every at, measure in one { measure.span() == other[at].span() }
}

pub type Refusal = no_music | in_bar(title: Text, number: Int, Flaw)

pub Refusal is Shown {
  fn text(self) -> Text {
    match self {
      :no_music => "there's no music to export"
      :in_bar(title, number, flaw) => "{title}, bar {number}: {flaw.reason}"
    }
  }
}

// Each measure has just its bar's notes, with their spellings, lengths, ties and accidentals.
spec fn copies_notes(all: [Measure], bars: [Bar]) -> Bool {
  all.size == bars.size and every at, measure in all {
    notes_of_events(measure.events) == notes_of_marks(bars[at].marks)
      and keep_their_lengths(measure.events)
  }
}

pub fn Export.of(score: Score) -> Export {
  claim if succeeds {
    played = score.parts.filter(Part.has_music)
    result.parts.size == played.size and every at, part in played {
      exported = result.parts[at]
      exported.title == part.title()
        and exported.clef == part.clef
        and copies_notes(exported.measures, pages.lay_out(part.items))
    }
  }

  var parts = List<ExportedPart>()
  for index, part in score.parts {
    invariant parts.size == score.parts[..index].filter(Part.has_music).size
    invariant every done in parts {
      keeps_time(done.measures) and are_equally_long(done.measures, parts[0].measures)
    }

    if part.has_music() { parts.push(export_part(part, parts.first())) }
  }

  if parts.is_empty() { fail Refusal.no_music }
  prove every one in parts {
    every other in parts {
      every bars in 0..=one.measures.size {
        elapsed(one.measures, bars) == elapsed(other.measures, bars)
      }
    }
  }

  Export { parts }
}

// Each bar gets all its checks before the next gets any, so that the earliest is the one reported.
fn export_part(part: Part, first_part: read ExportedPart?) -> ExportedPart {
  claim if succeeds { result.title == part.title() and result.clef == part.clef }
  claim if succeeds { copies_notes(result.measures, pages.lay_out(part.items)) }
  claim if succeeds { keeps_time(result.measures) }
  claim if succeeds and first_part is some(first) {
    are_equally_long(result.measures, first.measures)
  }

  (title, bars) = (part.title(), pages.lay_out(part.items))
  var done = List<Measure>(), pending = Change {}
  for at, count in counts.of_bars(bars) {
    invariant every index, each in done {
      counts.fits_time(each.span(), each.count.time, index == 0 or index == bars.size - 1)
    }

    invariant if first_part is some(first) {
      at <= first.measures.size and are_equally_long(done, first.measures[..at])
    }

    {
      measure = Measure.of(bars[at], count, edit pending)
      if not measure.count.is_right() { fail Flaw { reason: measure.count.complaint() } }
      if first_part is some(first) { check_against(first, at, measure) }
      done.push(measure)
    } catch flaw {
      fail Refusal.in_bar(title, at + 1, flaw)
    }
  }

  if first_part is some(first) and first.measures.size > done.size {
    flaw = Flaw { reason: "it's missing, and {first.title} has it" }
    fail Refusal.in_bar(title, done.size + 1, flaw)
  }

  ExportedPart { title, clef: part.clef, measures: done }
}

fn check_against(first: ExportedPart, at: Int, measure: Measure) {
  claim succeeds == (first.measures.get(at) is some(same) and same.span() == measure.span())

  other = first.measures.get(at) else fail Flaw { reason: "{first.title} has no such bar" }
  excess = measure.count.duration - other.count.duration
  if excess != 0 {
    fail Flaw { reason: "it's {lengths.difference(excess)} than in {first.title}" }
  }
}
