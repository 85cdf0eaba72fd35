// Writes an exported score as MusicXML, with a line for each note, chord symbol and change.
import codec
import ./changes { Change }
import ./exports { Export, ExportedPart }
import ./lengths { Length }
import ./measures { Event, Sound, WritableSharps, WrittenNote }
import ./pitches { Spelling }
import ./scores { Chord, Clef }

pub fn document(score: Export) -> Text {
  var xml = "<?xml version=\"1.0\" encoding=\"UTF-8\"?>\n<score-partwise version=\"4.0\">\n"
  xml.add("<part-list>\n")
  for at, part in score.parts {
    name = escaped(part.title)
    xml.add("<score-part id=\"P{at + 1}\"><part-name>{name}</part-name></score-part>\n")
  }

  xml.add("</part-list>\n")
  for at, part in score.parts {
    xml.add("<part id=\"P{at + 1}\">\n{measure_lines(part)}</part>\n")
  }

  xml + "</score-partwise>\n"
}

// A title has no control characters, but XML forbids two more, even as references.
fn escaped(title: Str) -> Text {
  allowed = title.replace("\u{fffe}", "\u{fffd}").replace("\u{ffff}", "\u{fffd}")
  codec.escape_markup(allowed, ascii_set("&<>"))
}

fn measure_lines(part: ExportedPart) -> Text {
  var xml = "", opening_clef: Clef? = part.clef
  for at, measure in part.measures {
    is_pickup = at == 0 and measure.count.excess() < 0
    xml.add("<measure number=\"{at + 1}\"{if is_pickup { ` implicit="yes"` } else { "" }}>\n")
    for event in measure.events { xml.add(event_lines(event, edit opening_clef)) }
    xml.add("</measure>\n")
  }

  xml
}

// The clef is written just once, with the part's first key and time.
fn event_lines(event: Event, edit opening_clef: Clef?) -> Text {
  chords = event.signs.count(sign => sign is not :change(_))
  var xml = "", chords_written = 0
  for sign in event.signs {
    if sign is :change(change) {
      xml.add("<attributes>{attributes(change, opening_clef.take())}</attributes>\n")
    } else {
      offset = event.sound.duration() * chords_written / chords
      harmony = if sign is :chord(chord) { chord_xml(chord) } else { no_chord_xml }
      xml.add("<harmony>{harmony}{unless_zero("offset", offset)}</harmony>\n")
      chords_written += 1
    }
  }

  xml + "<note>{sound_xml(event.sound)}</note>\n"
}

fn unless_zero(tag: Str, number: Int) -> Text {
  if number == 0 { "" } else { "<{tag}>{number}</{tag}>" }
}

fn attributes(change: Change, opening_clef: Clef?) -> Text {
  var xml = ""
  if change.key is some(key) {
    mode = if key.is_minor { "minor" } else { "major" }
    xml.add("<key><fifths>{key.signature()}</fifths><mode>{mode}</mode></key>")
  }

  if change.time is some(time) {
    xml.add("<time><beats>{time.beats}</beats><beat-type>{time.beat_type}</beat-type></time>")
  }

  clef = opening_clef else return xml
  "<divisions>{lengths.divisions}</divisions>{xml}<clef>{clef_xml(clef)}</clef>"
}

table clef_xml(clef: Clef) -> Str {
  :treble => "<sign>G</sign><line>2</line>"
  :alto   => "<sign>C</sign><line>3</line>"
  :bass   => "<sign>F</sign><line>4</line>"
}

// MusicXML wants a root even here, and the empty text hides it.
const no_chord_xml = `<root><root-step text="">C</root-step></root><kind text="N.C.">none</kind>`

// The reader takes no quality that would need escaping.
fn chord_xml(chord: Chord) -> Text {
  var xml = "<root>{spelling_xml("root-", chord.root)}</root>"
  xml.add("<kind text=\"{chord.quality}\">{kind(chord.quality)}</kind>")
  if chord.bass is some(bass) { xml.add("<bass>{spelling_xml("bass-", bass)}</bass>") }
  xml
}

table kind(quality: Str) -> Str {
  ""             => "major"
  "m"            => "minor"
  "7"            => "dominant"
  "m7"           => "minor-seventh"
  "maj7"         => "major-seventh"
  "m7b5"         => "half-diminished"
  "dim7" or "°7" => "diminished-seventh"
  else           => "other"
}

fn spelling_xml(prefix: Str, spelling: Spelling) -> Text {
  "<{prefix}step>{spelling.letter.text}</{prefix}step>"
    + unless_zero("{prefix}alter", spelling.sharps)
}

fn sound_xml(sound: Sound) -> Text {
  duration = "<duration>{sound.duration()}</duration>"
  match sound {
    :note(written, length) => note_xml(written, length, duration)
    :rest(length) => "<rest/>{duration}{shape_xml(length)}{triplet_xml(length)}"
    :bar_rest(_) => "<rest measure=\"yes\"/>{duration}"
  }
}

fn note_xml(written: WrittenNote, length: Length, duration: Str) -> Text {
  pitch = written.note.pitch
  var xml = "<pitch>{spelling_xml("", pitch.spelling)}<octave>{pitch.octave}</octave></pitch>"
  xml.add("{duration}{ties_xml("tie", written)}{shape_xml(length)}")
  if written.has_accidental {
    // The note comes from a Measure, so its sharps have been found to be writable.
    xml.add("<accidental>{accidental_name(pitch.spelling.sharps)}</accidental>")
  }

  xml.add(triplet_xml(length))
  drawn_ties = ties_xml("tied", written)
  if drawn_ties != "" { xml.add("<notations>{drawn_ties}</notations>") }
  xml
}

table accidental_name(sharps: WritableSharps) -> Str {
  -3 => "triple-flat"
  -2 => "flat-flat"
  -1 => "flat"
  0  => "natural"
  1  => "sharp"
  2  => "double-sharp"
  3  => "triple-sharp"
}

fn ties_xml(tag: Str, written: WrittenNote) -> Text {
  var xml = ""
  if written.ends_tie { xml.add("<{tag} type=\"stop\"/>") }
  if written.note.is_tied { xml.add("<{tag} type=\"start\"/>") }
  xml
}

fn shape_xml(length: Length) -> Text {
  "<type>{length.shape.text}</type>{"<dot/>".repeat(length.dots)}"
}

fn triplet_xml(length: Length) -> Text {
  ratio = "<actual-notes>3</actual-notes><normal-notes>2</normal-notes>"
  if length.is_triplet { "<time-modification>{ratio}</time-modification>" } else { "" }
}
