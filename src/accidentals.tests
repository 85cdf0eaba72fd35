import ./helpers { NoteName, Step, bars_of, key_of, note_list, page, part_of, simpler_keys, up }
import ./legacy { Legacy }
import ./notation { bar_text }
import ./pages { Bar, lay_out }
import ./passages { Passage }
import ./players { Habit }
import ./scores { Part }
import ./transposition { transpose }

test "an accidental lasts through its bar, in its own octave" {
  expect page("C", "F#4/4 F#4/4 F#5/4 F4/4 | F5/4 F#4/4")
    == "(C) ♯F4/4 F4/4 ♯F5/4 ♮F4/4 | F5/4 ♯F4/4"
}

test "a key signature covers every octave" {
  expect page("Dm", "Bb3/4 B4/4 Bb3/4 Bb4/4 Bbb4/4") == "(Dm 1♭) B3/4 ♮B4/4 B3/4 ♭B4/4 ♭♭B4/4"
  expect page("G#", "F##4/4 F#4/4") == "(G# 8♯) F4/4 ♯F4/4"
}

test "a key with another signature cancels the bar's accidentals" {
  expect page("C", "C#4/4\nkey G\nC#4/4 F#4/4") == "(C) ♯C4/4 (G 1♯) ♯C4/4 F4/4"
}

test "keys in a row that come back to the signature leave a sign on each line that had one" {
  expect page("C", "C#4/4 D#4/4\nkey G\nkey Am\nC4/4 D#4/4 C4/4 E4/4")
    == "(C) ♯C4/4 ♯D4/4 (G 1♯) (Am) ♮C4/4 ♯D4/4 C4/4 E4/4"
  expect page("C", "C#4/4\nkey G\n[G]\nkey Am\nC4/4") == "(C) ♯C4/4 (G 1♯) [G] (Am) C4/4"
}

test "a tie carries its accidental over the barline, and the next note says which it is" {
  expect page("C", "F#4/2~ | F#4/4 F#4/4 F#4/4") == "(C) ♯F4/2~ | F4/4 ♯F4/4 F4/4"
  expect page("C", "F#4/2~ | F#4/4 F4/4") == "(C) ♯F4/2~ | F4/4 ♮F4/4"
  expect page("G", "F#4/2~ | F#4/4 F#4/4") == "(G 1♯) F4/2~ | F4/4 F4/4"
}

test "a tie into an accepted key stays on its line, and the next note there says which it is" {
  original = Legacy.read_score("part A\nkey Em\nE4/2~ |\nkey E\nE4/4 E4/4 D#4/4 D#4/4")
  [part] = transpose(original, up("M3"), [key_of("Ab")]).parts else panic("expected one part")
  expect lay_out(part.items).map(bar_text) == ["(G#m 5♯) G4/2~", "(Ab 4♭) G4/4 A4/4 ♮G4/4 G4/4"]
}

test "a tie covers all that follows its first note, up to its last" {
  bars = bars_of("C4/2~ | [G7] | C4/4~ C4/8 C4/8")
  expect bars.map(bar => bar.marks.map(mark => mark.is_in_tie))
    == [[false, false], [true], [true, true, false]]
}

// Plays from the printed signatures, ties and accidentals alone, and names each note that it plays.
fn sight_read(bars: [Text], habit: Habit) -> List<Text> {
  var played = List<Text>(), signature = Map<Text, Text>(), held: Text? = none
  for bar in bars {
    var in_bar = Map<Text, Text>()
    for word in bar.words() {
      if word.ends_with(")") and read_signature(word) != signature {
        signature = read_signature(word)
        in_bar.clear()
      }

      if word[0] is '(' | '[' | 'r' | '0'..='9' { continue }
      printed = word.cut('/').0
      at = printed.find_in(ascii_set("ABCDEFG")) else panic("a note has a letter")
      (sign, line, letter) = (printed[..at], printed[at..], printed[at..at + 1])
      if sign != "" {
        in_bar[line] = sign.replace("♯", "#").replace("♭", "b").replace("♮", "")
      }

      if habit is :keeps_tied_sign and held is some(name) {
        in_bar[line] = name[1..].trim_chars(ascii_set("-0123456789"))
      }

      signs = in_bar.get(line) else signature.get(letter) else ""
      name = held else "{letter}{signs}{line[1..]}"
      played.push(name)
      held = if word.ends_with("~") { name } else { none }
    }
  }

  played
}

fn read_signature(word: Str) -> Map<Text, Text> {
  var signature = Map<Text, Text>()
  for (ending, order, sign) in [("♯)", "FCGDAEB", "#"), ("♭)", "BEADGCF", "b")] {
    count = word.strip_suffix(ending)?.to_int() else continue
    for at in 0..count {
      signature.get_or_insert(order[at % 7..at % 7 + 1], "").add(sign)
    }
  }

  signature
}

fn expect_right_notes_from_fewest_signs(part: Part) {
  notes =
    part.items.filter_map(item => if item.symbol is :note(note) { "{note.pitch}" } else { none })
  bars = lay_out(part.items)
  expect_played_from_fewest_signs(bars, notes)

  // A player may be shown a passage, and nothing before it. Three bars can hold a long tie.
  for at in 0..bars.size {
    chosen = bars[at..].first_items(3).flat_map(bar => bar.marks)
    expect_played_from_fewest_signs(
      Passage { first: at + 1, last: at + 3 }.lay_out(bars),
      chosen.filter_map(mark => if mark.symbol is :note(note) { "{note.pitch}" } else { none }),
    )
  }
}

fn expect_played_from_fewest_signs(bars: [Bar], notes: [Text]) {
  expect is_played_as(bars, notes)

  for number, bar in bars {
    for at, mark in bar.marks {
      if not mark.has_accidental { continue }
      var erased = copy bars
      erased[number].marks[at].has_accidental = false
      expect not is_played_as(erased, notes)
    }
  }
}

fn is_played_as(bars: [Bar], notes: [Text]) -> Bool {
  editions = [bars.map(bar_text), bars.map(bar => bar_text(as_exported(bar)))]
  editions.all(printed => Habit.all.all(habit => sight_read(printed, habit) == notes))
}

// Of several keys in a row, an export has only the last.
fn as_exported(bar: Bar) -> Bar {
  var marks = List<Mark>()
  for mark in bar.marks {
    if mark.symbol is :key(_) and marks.last()?.symbol is some(:key(_)) { _ = marks.pop() }
    marks.push(mark)
  }

  Bar { marks }
}

test "players who read the page play the notes of the list, and need every accidental" (
  steps: List<Step>,
) {
  // Repeating the steps puts several notes on each line that they use.
  for part in Legacy.read_score(note_list(steps + steps.reversed())).parts {
    expect_right_notes_from_fewest_signs(part)
  }
}

test "the same holds where a tie runs into an accepted key, or out of one" (
  tied: NoteName,
  has_barline: Bool,
  goes_in: Bool,
  steps: List<Step>,
) {
  // A major third up, E becomes G#, which gives way to Ab, and Em becomes G#m, which stays.
  (first, second) = if goes_in { ("Em", "E") } else { ("E", "Em") }
  barline = if has_barline { "|" } else { "" }
  tie = "key {first}\n{tied}4/2~ {barline}\nkey {second}\n{tied}4/4"

  // A scale follows, so some note falls on the tie's line.
  music = "part A\n{tie} {tied}4/4 B3/4 C4/4 D4/4 E4/4 F4/4 G4/4 A4/4 B4/4 C5/4\n"
  original = Legacy.read_score(music + note_list(steps + steps.reversed()))
  score = transpose(original, up("M3"), simpler_keys())
  expect "{score}".contains("key Ab\n") and "{score}".contains("key G#m\n")
  for part in score.parts { expect_right_notes_from_fewest_signs(part) }
}

// With just one line of the staff and two signatures, keys and notes meet in every order.
table Figure | text: Str {
  natural    | "F4/4"
  sharp      | "F#4/4"
  tied_over  | "F#4/4~ | F#4/4"
  in_c       | "key C"
  in_a_minor | "key Am"
  in_g       | "key G"
}

test "the same holds whichever keys stand between the notes of a bar" (figures: List<Figure>) {
  music = figures.map(figure => figure.text).join("\n")
  expect_right_notes_from_fewest_signs(part_of(music))
}
