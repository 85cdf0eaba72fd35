import ./helpers { Step, note_list }
import ./legacy { Legacy }

fn page(key: Str, music: Str) -> Text {
  score = Legacy.read_score("part A\nkey {key}\n{music}")
  lay_out(score.parts[0].items).map(bar => "{bar}").join(" | ")
}

test "an accidental lasts through its bar, in its own octave" {
  expect page("C", "F#4/4 F#4/4 F#5/4 F4/4 | F5/4 F#4/4")
    == "(C) ♯F4/4 F4/4 ♯F5/4 ♮F4/4 | F5/4 ♯F4/4"
}

test "a key signature covers every octave" {
  expect page("Dm", "Bb3/4 B4/4 Bb3/4 Bb4/4 Bbb4/4") == "(Dm 1♭) B3/4 ♮B4/4 B3/4 ♭B4/4 ♭♭B4/4"
  expect page("G#", "F##4/4 F#4/4") == "(G# 8♯) F4/4 ♯F4/4"
}

test "a key change cancels the bar's accidentals" {
  expect page("C", "C#4/4\nkey G\nC#4/4 F#4/4") == "(C) ♯C4/4 (G 1♯) ♯C4/4 F4/4"
}

test "a tie carries its accidental over the barline, and the next note says which it is" {
  expect page("C", "F#4/2~ | F#4/4 F#4/4 F#4/4") == "(C) ♯F4/2~ | F4/4 ♯F4/4 F4/4"
  expect page("C", "F#4/2~ | F#4/4 F4/4") == "(C) ♯F4/2~ | F4/4 ♮F4/4"
  expect page("G", "F#4/2~ | F#4/4 F#4/4") == "(G 1♯) F4/2~ | F4/4 F4/4"
}

test "opening and doubled barlines make no bars" {
  expect page("C", "| C4/1 | | r/1 |") == "(C) C4/1 | r/1"
}

// Plays from the printed text alone, and names each note that it plays.
fn sight_read(bars: [Text]) -> List<Text> {
  var played = List<Text>(), signature = Map<Text, Text>(), held: Text? = none
  for bar in bars {
    var in_bar = Map<Text, Text>()
    for word in bar.words() {
      if word.ends_with(")") {
        signature = read_signature(word)
        in_bar.clear()
      }

      if word[0] is '(' | '[' | 'r' | '0'..='9' { continue }
      printed = word.cut('/').0
      at = printed.find_in(ascii_set("ABCDEFG")) else panic("a note has a letter")
      (sign, line, letter) = (printed[..at], printed[at..], printed[at..at + 1])
      if sign != "" {
        in_bar[line] = sign.replace("♯", "#").replace("♭", "b").replace("♮", "")
      }

      signs = in_bar.get(line) else signature.get(letter) else ""
      name = held else "{letter}{signs}{line[1..]}"
      played.push(name)
      held = if word.ends_with("~") { name } else { none }
    }
  }

  played
}

fn read_signature(word: Str) -> Map<Text, Text> {
  var signature = Map<Text, Text>()
  for (ending, order, sign) in [("♯)", "FCGDAEB", "#"), ("♭)", "BEADGCF", "b")] {
    count = word.strip_suffix(ending)?.to_int() else continue
    for at in 0..count {
      signature.get_or_insert(order[at % 7..at % 7 + 1], "").add(sign)
    }
  }

  signature
}

test "a player who reads the page plays the notes of the list" (steps: List<Step>) {
  // Repeating the steps puts several notes on each line that they use.
  for part in Legacy.read_score(note_list(steps + steps.reversed())).parts {
    notes =
      part.items.filter_map(item => if item.symbol is :note(note) { "{note.pitch}" } else { none })
    expect sight_read(lay_out(part.items).map(bar => "{bar}")) == notes
  }
}
