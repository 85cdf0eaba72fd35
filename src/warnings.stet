// What the arranger should look at before handing out a transposed score.
import ./counts
import ./keys { Tonality }
import ./pages
import ./pitches { Pitch, Spelling }
import ./ranges
import ./scores { Part, Score, Symbol }

pub fn about(score: Score, accepted: [Tonality], counts_bars: Bool = false) -> List<Text> {
  // Silence about a note means that it can be played.
  claim every part in score.parts {
    every item in part.items {
      if item.symbol is :note(note) { is_playable_or_mentioned(note.pitch, part, result) }
    }
  }

  // Silence about a part means that there was music in it to transpose.
  claim every part in score.parts {
    result.has("{part.title()} has no music")
      or any item in part.items { item.symbol is :note(_) | :rest(_) | :chord(_) | :no_chord }
  }

  claim every part in score.parts {
    if counts_bars and counts.first_miscounted(pages.lay_out(part.items)) is some(bar) {
      result.has("{part.title()}, {bar}")
    }
  }

  miscounted = if counts_bars { score.parts.filter_map(about_bar_lengths) } else { [] }
  miscounted + about_spelling(score, accepted) + about_ranges(score) + about_omissions(score)
}

spec fn is_playable_or_mentioned(pitch: Pitch, part: Part, warnings: [Text]) -> Bool {
  range =
    part.range else return warnings.has("{part.title()} has no range, so its notes aren't checked")

  range.lowest.height() <= pitch.height() <= range.highest.height()
    or any flag in ranges.flags(part) {
      flag.pitch == pitch and warnings.has("{part.title()}, {flag}")
    }
}

fn about_bar_lengths(part: Part) -> Text? {
  spec bars = pages.lay_out(part.items)
  claim (result is not none) == any at in 0..bars.size { counts.is_miscounted(bars, at) }

  "{part.title()}, {try counts.first_miscounted(pages.lay_out(part.items))}"
}

fn about_ranges(score: Score) -> List<Text> {
  claim every part in score.parts {
    every flag in ranges.flags(part) { result.has("{part.title()}, {flag}") }
  }

  score.parts.flat_map(part => ranges.flags(part).map(flag => "{part.title()}, {flag}"))
}

fn about_omissions(score: Score) -> List<Text> {
  score.parts.filter_map(part => {
    if not part.has_music() { return "{part.title()} has no music" }
    if part.range is not none or not part.items.any(item => item.symbol is :note(_)) { return none }
    "{part.title()} has no range, so its notes aren't checked"
  })
}

fn about_spelling(score: Score, accepted: [Tonality]) -> List<Text> {
  used = keys_in(score)
  var warnings = used.filter_map(offer_of_simpler_key)
  for key in accepted {
    if not used.has(key) {
      warnings.push("{key} isn't a simpler equivalent of any key here")
    }
  }

  for part in score.parts {
    for item in part.items {
      if spellings_in(item.symbol).any(spelling => spelling.sharps.abs() > 2) {
        warnings.push("line {item.line}: {item.symbol} needs more than a double sharp or flat")
      }
    }
  }

  warnings
}

fn keys_in(score: Score) -> Set<Tonality> {
  var found = Set<Tonality>()
  for part in score.parts {
    for item in part.items {
      if item.symbol is :key(key) { found.add(key) }
    }
  }

  found
}

fn offer_of_simpler_key(key: Tonality) -> Text? {
  simpler = try key.simpler_equivalent()
  "{describe_signature(key)}, and {describe_signature(simpler)}. To use it, add --accept {simpler}"
}

fn describe_signature(key: Tonality) -> Text {
  sharps = key.signature()
  if sharps < 0 { return "{key} has {sharps.abs().with_noun("flat", "flats")}" }
  "{key} has {sharps.with_noun("sharp", "sharps")}"
}

fn spellings_in(symbol: Symbol) -> List<Spelling> {
  match symbol {
    :note(note) => [note.pitch.spelling]
    :chord(chord) => if chord.bass is some(bass) { [chord.root, bass] } else { [chord.root] }
    :key(key) => [key.tonic]
    :rest(_) | :no_chord | :time(_) | :barline => []
  }
}
