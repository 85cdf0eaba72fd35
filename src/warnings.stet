// What the arranger should look at before handing out a transposed score.
import ./counts
import ./keys { Tonality }
import ./pages
import ./pitches { Pitch, Spelling }
import ./ranges
import ./scores { Part, Score, Symbol }

// Returns the warnings that every command gives. Their order is one of the rules in NOTES.md.
pub fn about(score: Score, accepted: [Tonality]) -> List<Text> {
  claim accounts_for_every_note(score, result)
  claim accounts_for_every_part(score, result)

  used = keys_in(score)
  about_simpler_keys(used)
    + about_unused_keys(used, accepted)
    + about_triple_signs(score)
    + about_ranges(score)
    + score.parts.filter_map(part => about_missing_music(part) else about_missing_range(part))
}

// Only `page` warns of miscounted bars, and by the same rule, it does so first.
pub fn for_page(score: Score, accepted: [Tonality]) -> List<Text> {
  claim accounts_for_every_note(score, result)
  claim accounts_for_every_part(score, result)
  claim every part in score.parts {
    if counts.first_miscounted(pages.lay_out(part.items)) is some(bar) {
      result.has("{part.title()}, {bar}")
    }
  }

  score.parts.filter_map(about_bar_lengths) + about(score, accepted)
}

// Silence about a part means that there was music in it to transpose.
spec fn accounts_for_every_part(score: Score, warnings: [Text]) -> Bool {
  every part in score.parts {
    warnings.has("{part.title()} has no music")
      or any item in part.items { item.symbol is :note(_) | :rest(_) | :chord(_) | :no_chord }
  }
}

// Silence about a note means that it can be played.
spec fn accounts_for_every_note(score: Score, warnings: [Text]) -> Bool {
  every part in score.parts {
    every item in part.items {
      if item.symbol is :note(note) { is_playable_or_mentioned(note.pitch, part, warnings) }
    }
  }
}

spec fn is_playable_or_mentioned(pitch: Pitch, part: Part, warnings: [Text]) -> Bool {
  range =
    part.range else return warnings.has("{part.title()} has no range, so its notes aren't checked")

  range.lowest.height() <= pitch.height() <= range.highest.height()
    or any flag in ranges.flags(part) {
      flag.pitch == pitch and warnings.has("{part.title()}, {flag}")
    }
}

fn about_bar_lengths(part: Part) -> Text? {
  spec bars = pages.lay_out(part.items)
  claim (result is not none) == any at in 0..bars.size { counts.is_miscounted(bars, at) }

  "{part.title()}, {try counts.first_miscounted(pages.lay_out(part.items))}"
}

fn keys_in(score: Score) -> Set<Tonality> {
  var found = Set<Tonality>()
  for part in score.parts {
    for item in part.items {
      if item.symbol is :key(key) { found.add(key) }
    }
  }

  found
}

fn about_simpler_keys(used: Set<Tonality>) -> List<Text> {
  used.filter_map(key => {
    simpler = try key.simpler_equivalent()
    signatures = "{describe_signature(key)}, and {describe_signature(simpler)}"
    "{signatures}. To use it, add --accept {simpler}"
  })
}

fn describe_signature(key: Tonality) -> Text {
  sharps = key.signature()
  if sharps < 0 { return "{key} has {sharps.abs().with_noun("flat", "flats")}" }
  "{key} has {sharps.with_noun("sharp", "sharps")}"
}

fn about_unused_keys(used: Set<Tonality>, accepted: [Tonality]) -> List<Text> {
  unused = accepted.filter(key => not used.has(key))
  unused.map(key => "{key} isn't a simpler equivalent of any key here")
}

fn about_triple_signs(score: Score) -> List<Text> {
  var warnings = List<Text>()
  for part in score.parts {
    for item in part.items {
      if spellings_in(item.symbol).any(spelling => spelling.sharps.abs() > 2) {
        warnings.push("line {item.line}: {item.symbol} needs more than a double sharp or flat")
      }
    }
  }

  warnings
}

fn spellings_in(symbol: Symbol) -> List<Spelling> {
  match symbol {
    :note(note) => [note.pitch.spelling]
    :chord(chord) => if chord.bass is some(bass) { [chord.root, bass] } else { [chord.root] }
    :key(key) => [key.tonic]
    :rest(_) | :no_chord | :time(_) | :barline => []
  }
}

fn about_ranges(score: Score) -> List<Text> {
  claim every part in score.parts {
    every flag in ranges.flags(part) { result.has("{part.title()}, {flag}") }
  }

  score.parts.flat_map(part => ranges.flags(part).map(flag => "{part.title()}, {flag}"))
}

fn about_missing_music(part: Part) -> Text? {
  if part.has_music() { none } else { "{part.title()} has no music" }
}

fn about_missing_range(part: Part) -> Text? {
  needs_range = part.range is none and part.items.any(item => item.symbol is :note(_))
  if needs_range { "{part.title()} has no range, so its notes aren't checked" } else { none }
}
