import ./helpers { page }

type Music = note | rest | chord | no_chord
type Divider = single | doubled | key_first | key_next | key_between
data DrawnBar { first: Music, others: List<Music>, divider: Divider }

table written(music: Music) -> Str {
  :note     => "C4/4"
  :rest     => "r/4"
  :chord    => "[G7]"
  :no_chord => "[N.C.]"
}

table barline_text(divider: Divider) -> Str {
  :single      => " | "
  :doubled     => " | | "
  :key_first   => "\nkey C\n| "
  :key_next    => " |\nkey C\n"
  :key_between => " |\nkey C\n| "
}

test "opening and doubled barlines make no bars" {
  expect page("C", "| C4/1 | | r/1 |") == "(C) C4/1 | r/1"
}

// The note list is made from its bars, so the answer doesn't depend on a rule for finding them.
test "a page has the bars that the arranger wrote, whatever they hold" (
  drawn: List<DrawnBar>,
  opening: Divider?,
  has_last_barline: Bool,
) {
  var text = "", bars = List<Text>()
  if opening is some(divider) { text.add(barline_text(divider)) }
  for bar in drawn {
    music = "{written(bar.first)} {bar.others.map(each => written(each)).join(" ")}"
    bars.push(music.trim())
    text.add(music + barline_text(bar.divider))
  }

  bars.push("E4/1")
  text.add(if has_last_barline { "E4/1 |" } else { "E4/1" })
  expect page("C", text).replace("(C) ", "").replace(" (C)", "") == bars.join(" | ")
}

test "keys that no music follows end the last bar, whatever barlines are among them" (
  last: Music,
  closing: List<Divider>,
) {
  text = "C4/1 | {written(last)}" + closing.map(divider => barline_text(divider)).join("")
  expect page("C", text) == "(C) C4/1 | {written(last)}" + " (C)".repeat(text.count("key"))
}

test "a part with no music has its keys in one bar" {
  expect page("C", "") == "(C)"
  expect page("C", "|\nkey G\n|") == "(C) (G 1♯)"
  expect lay_out([]).is_empty()
}
