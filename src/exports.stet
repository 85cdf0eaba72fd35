// A score whose bars have been counted, so that its parts can be played together.
import ./lengths
import ./measures { Flaw, Measure, Signatures }
import ./pages
import ./scores { Clef, Part, Score }

pub data ExportedPart { title: Text, clef: Clef, measures: List<Measure> }
pub type Export { pub readonly parts: List<ExportedPart> }

pub type Refusal = no_music | in_bar(title: Text, number: Int, Flaw)

pub Refusal is Shown {
  fn text(self) -> Text {
    match self {
      :no_music => "there's no music to export"
      :in_bar(title, number, flaw) => "{title}, bar {number}: {flaw.reason}"
    }
  }
}

fn has_music(part: Part) -> Bool { part.items.any(item => pages.is_music(item.symbol)) }

pub fn Export.of(score: Score) -> Export {
  var parts = List<ExportedPart>()
  for part in score.parts {
    if has_music(part) { parts.push(export_part(part, parts.first())) }
  }

  if parts.is_empty() { fail Refusal.no_music }
  Export { parts }
}

// Each bar gets all its checks before the next gets any, so that the earliest is the one reported.
fn export_part(part: Part, first_part: read ExportedPart?) -> ExportedPart {
  (title, bars) = (part.title(), pages.lay_out(part.items))
  var done = List<Measure>(), signatures = Signatures {}
  for at, bar in bars {
    {
      measure = Measure.of(bar, edit signatures)
      check_time(measure, may_be_short: at == 0 or at == bars.size - 1)
      if first_part is some(first) { check_against(first, at, measure) }
      done.push(measure)
    } catch flaw {
      fail Refusal.in_bar(title, at + 1, flaw)
    }
  }

  if first_part is some(first) and first.measures.size > done.size {
    flaw = Flaw { reason: "it's missing, and {first.title} has it" }
    fail Refusal.in_bar(title, done.size + 1, flaw)
  }

  ExportedPart { title, clef: part.clef, measures: done }
}

fn check_time(measure: Measure, may_be_short: Bool) {
  excess = measure.duration() - lengths.full_bar(measure.time)
  if excess > 0 or (excess < 0 and not may_be_short) {
    fail Flaw { reason: "it's {difference(excess)} than its time, {measure.time}" }
  }
}

fn check_against(first: ExportedPart, at: Int, measure: Measure) {
  other = first.measures.get(at) else fail Flaw { reason: "{first.title} has no such bar" }
  excess = measure.duration() - other.duration()
  if excess != 0 {
    fail Flaw { reason: "it's {difference(excess)} than in {first.title}" }
  }
}

fn difference(excess: Int) -> Text {
  "{lengths.fraction(excess.abs())} {if excess > 0 { "longer" } else { "shorter" }}"
}
