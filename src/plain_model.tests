// A plain model of `export`, and of `page`'s warnings about miscounted bars. It's written from the
// arranger's words, works from the text that `shift` and `page` print, and shares no code with the
// commands.

// A bar is a list of words, in which keys and times look like key=Dm and time=2/4.
data ModelPart { name: Text, clef: Text = "treble", bars: List<List<Text>> = [] }

fn read_part(text: Str) -> ModelPart {
  var part = ModelPart { name: text.lines()[0] }, is_in_bar = false, key = "", time = ""
  for line in text.lines()[1..] {
    words = line.cut('%').0.words().list()
    match words {
      ["range", ..] => {}
      ["clef", name] => part.clef = name
      ["key", name] => key = "key={name}"
      ["time", name] => time = "time={name}"
      else => for word in words {
        if word != "|" {
          if not is_in_bar { part.bars.push([]) }
          part.bars[part.bars.size - 1].append("{key} {time} {word}".words().map(each => copy each))
          (key, time) = ("", "")
        }

        is_in_bar = word != "|"
      }
    }
  }

  part
}

fn read_parts(shifted: Str) -> List<ModelPart> {
  shifted.split_text("part ").list()[1..].map(read_part).filter(part => not part.bars.is_empty())
}

fn number(text: Str) -> Int { text.to_int() else panic("not a number") }
fn is_note(word: Str) -> Bool { word[0] is 'A'..='G' }
fn takes_time(word: Str) -> Bool { is_note(word) or word[0] == 'r' }
fn after_name(word: Str) -> Str { word[word.skip(1, ascii_set("#b"))..] }
fn octave(note: Str) -> Int { number(after_name(note).cut('/').0) }

fn alteration(word: Str) -> Int {
  name = word.trim_suffix(after_name(word))
  name.count("#") - name.count("b")
}

fn fifths(key: Str) -> Int {
  place = "FCGDAEB".find(key[0]) else panic("not a key")
  place + 7 * alteration(key) - if key.ends_with("m") { 4 } else { 1 }
}

const plain_lengths = ["1", "2", "4", "8", "16", "32", "64"]
const triplet_lengths = ["", "3", "6", "12", "24", "48"]
const types = ["whole", "half", "quarter", "eighth", "16th", "32nd", "64th"]

fn length(word: Str) -> Str {
  (word.cut('/').1 else panic("no length")).trim_chars(ascii_set(".~"))
}

fn note_type(word: Str) -> Str? {
  if plain_lengths.find(length(word)) is some(at) and word.count(".") <= 2 { return types[at] }
  if word.contains(".") { none } else { types[try triplet_lengths.find(length(word))] }
}

fn duration(word: Str) -> Int { [768, 1152, 1344][word.count(".")] / number(length(word)) }

fn ModelPart.written_time(self, at: Int) -> Text? {
  words = @bars[..at + 1].flat_map(bar => bar)
  (try words.last_where(word => word.starts_with("time=")))[5..]
}

fn ModelPart.time_of(self, at: Int) -> Int? {
  time = try @written_time(at)
  number(time.cut('/').0) * duration(time)
}

fn ModelPart.length_of(self, at: Int) -> Int? {
  timed = (try @bars.get(at)).filter(word => takes_time(word))
  if timed.is_empty() { @time_of(at) } else { timed.sum(word => duration(word)) }
}

fn is_unwritable(word: Str) -> Bool {
  if word.strip_prefix("key=") is some(key) { return fifths(key).abs() > 7 }
  word.trim_prefix("[").split('/').any(name => is_note(name) and alteration(name).abs() > 3)
    or (takes_time(word) and note_type(word) is none)
    or (is_note(word) and octave(word) < 0)
}

fn is_refused(part: ModelPart, at: Int, first: ModelPart) -> Bool {
  bar = part.bars.get(at) else return true
  if bar.any(word => is_unwritable(word)) { return true }
  (some(time), some(actual)) = (part.time_of(at), part.length_of(at)) else return true
  earlier = part.bars[..at].flat_map(each => each)
  is_tied = earlier.last_where(word => is_note(word))?.ends_with("~") else false
  actual > time
    or (actual < time and 0 < at < part.bars.size - 1)
    or first.length_of(at) != actual
    or (bar.any(word => takes_time(word)) and not takes_time(bar[bar.size - 1]))
    or (is_tied and not bar.any(word => is_note(word)))
}

// How the message begins, if the export is refused.
pub fn refusal(shifted: Str) -> Text? {
  parts = read_parts(shifted)
  first = parts.first() else return "there's no music"
  for part in parts {
    for at in 0..max(part.bars.size, first.bars.size) {
      if is_refused(part, at, first) { return "{part.name}, bar {at + 1}: " }
    }
  }

  none
}

// The warnings that `page` gives in the export's words.
pub fn miscount_warnings(shifted: Str) -> Text {
  read_parts(shifted).filter_map(first_miscount).join("")
}

fn first_miscount(part: ModelPart) -> Text? {
  for at, bar in part.bars {
    if bar.any(word => takes_time(word) and note_type(word) is none) { continue }
    (some(written), some(time), some(actual)) =
      (part.written_time(at), part.time_of(at), part.length_of(at)) else continue
    if actual > time or (actual < time and 0 < at < part.bars.size - 1) {
      (gap, way) = if actual > time {
        (actual - time, "longer")
      } else {
        (time - actual, "shorter")
      }

      share = "{gap / gap.gcd(768)}/{768 / gap.gcd(768)}"
      return "transposer: {part.name}, bar {at + 1}: it's {share} {way} than its time, {written}\n"
    }
  }

  none
}

fn tag(name: Str, content: Str) -> Text { "<{name}>{content}</{name}>" }

fn only_if(is_wanted: Bool, text: Str) -> Text {
  if is_wanted { text } else { "" }
}

fn spelled(prefix: Str, word: Str) -> Text {
  alter = alteration(word)
  tag("{prefix}step", word[..1]) + only_if(alter != 0, tag("{prefix}alter", "{alter}"))
}

const kinds = [
  ("", "major"),
  ("m", "minor"),
  ("7", "dominant"),
  ("m7", "minor-seventh"),
  ("maj7", "major-seventh"),
  ("m7b5", "half-diminished"),
  ("dim7", "diminished-seventh"),
  ("°7", "diminished-seventh"),
]

fn harmony(word: Str) -> Text {
  if word == "[N.C.]" {
    return `<root><root-step text="">C</root-step></root><kind text="N.C.">none</kind>`
  }

  (chord, bass) = word[1..word.size - 1].cut('/')
  kind = kinds.first_where(each => each.0 == after_name(chord))?.1 else "other"
  tag("root", spelled("root-", chord))
    + "<kind text=\"{after_name(chord)}\">{kind}</kind>"
    + (bass.map(name => tag("bass", spelled("bass-", name))) else "")
}

fn signature(word: Str) -> Text {
  if word.strip_prefix("key=") is some(key) {
    mode = if key.ends_with("m") { "minor" } else { "major" }
    return tag("key", tag("fifths", "{fifths(key)}") + tag("mode", mode))
  }

  tag("time", tag("beats", word[5..].cut('/').0) + tag("beat-type", length(word)))
}

table accidental(signs: Str) -> Str {
  "♮"   => "natural"
  "♯"   => "sharp"
  "♭"   => "flat"
  "♯♯"  => "double-sharp"
  "♭♭"  => "flat-flat"
  "♯♯♯" => "triple-sharp"
  "♭♭♭" => "triple-flat"
  else  => ""
}

// `signs` has what the page shows before each note that's still to come, with the next one last.
data Copyist { signs: List<Text>, is_tied: Bool = false }

fn Copyist.note(edit self, word: Str) -> Text {
  var head = "<rest/>", signs = ""
  if is_note(word) {
    head = tag("pitch", spelled("", word) + tag("octave", "{octave(word)}"))
    signs = @signs.pop() else panic("the page has every note")
  }

  ties = only_if(@is_tied, `<tie type="stop"/>`) + only_if(word.has('~'), `<tie type="start"/>`)
  @is_tied = word.has('~')
  ratio = tag("actual-notes", "3") + tag("normal-notes", "2")
  head
    + tag("duration", "{duration(word)}")
    + ties
    + tag("type", note_type(word) else panic("it wasn't refused"))
    + "<dot/>".repeat(word.count("."))
    + only_if(signs != "", tag("accidental", accidental(signs)))
    + only_if(number(length(word)) % 3 == 0, tag("time-modification", ratio))
    + only_if(ties != "", tag("notations", ties.replace("tie", "tied")))
}

fn Copyist.measure(edit self, part: ModelPart, index: Int) -> Text {
  (bar, time) = (part.bars[index], part.time_of(index) else panic("it wasn't refused"))
  implicit = only_if(index == 0 and part.length_of(0) != time, ` implicit="yes"`)
  var lines: List<Text> = ["<measure number=\"{index + 1}\"{implicit}>"], start = 0
  for at, word in bar {
    if takes_time(word) {
      lines.push(tag("note", @note(word)))
      start = at + 1
    } else if word[0] == '[' {
      end = at + (bar[at..].find_where(each => takes_time(each)) else (bar.size - at))
      shared = if end < bar.size { duration(bar[end]) } else { time }
      offset = shared * bar[start..at].join("").count("[") / bar[start..end].join("").count("[")
      lines.push(tag("harmony", harmony(word) + only_if(offset > 0, tag("offset", "{offset}"))))
    } else {
      lines.push(tag("attributes", signature(word)))
    }
  }

  if start == 0 {
    lines.push(tag("note", `<rest measure="yes"/>` + tag("duration", "{time}")))
  }

  if index == 0 {
    (sign, line) = match part.clef {
      "treble" => ("G", "2")
      "alto" => ("C", "3")
      else => ("F", "4")
    }

    lines.insert(3, tag("attributes", tag("clef", tag("sign", sign) + tag("line", line))))
    lines.insert(1, tag("attributes", tag("divisions", "192")))
  }

  lines.join("\n").replace("</attributes>\n<attributes>", "") + "\n</measure>\n"
}

pub fn document(shifted: Str, page: Str) -> Text {
  signs = page.words().filter_map(word => {
    if word[0] == '[' or not word.has('/') { return none }
    copy word[..try word.find_in(ascii_set("ABCDEFG"))]
  })

  var copyist = Copyist { signs: signs.reversed() }, list = "", body = ""
  for at, part in read_parts(shifted) {
    list.add("<score-part id=\"P{at + 1}\">{tag("part-name", part.name)}</score-part>\n")
    body.add("<part id=\"P{at + 1}\">\n")
    for index in 0..part.bars.size { body.add(copyist.measure(part, index)) }
    body.add("</part>\n")
  }

  `<?xml version="1.0" encoding="UTF-8"?>`
    + "\n<score-partwise version=\"4.0\">\n<part-list>\n{list}</part-list>\n{body}</score-partwise>\n"
}
