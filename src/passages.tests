import ./helpers { bars_of }
import ./notation { bar_text }

test "a passage is one bar, or two in order" {
  expect Passage.read("5-8") == Passage { first: 5, last: 8 }
  expect Passage.read("1") == Passage { first: 1, last: 1 }
  expect Passage.read("9-10") == Passage { first: 9, last: 10 }
  expect Passage.read(each("5", "5-5", "05-005")) == Passage { first: 5, last: 5 }
}

test "anything else isn't a passage" {
  text = each(
    "",
    "-",
    "0",
    "0-3",
    "4-2",
    "10-9",
    "5-",
    "-5",
    "5--8",
    "1-2-3",
    "+5",
    "5-+8",
    " 5",
    "5 - 8",
    "5,8",
    "5–8",
    "5.0",
    "1e1",
    "five",
    "٥",
  )
  expect Passage.read(text) is none
}

test "a bar's number may be of any size" {
  huge = "9".repeat(30)
  expect Passage.read("3-{huge}") == Passage { first: 3, last: Size.largest() }
  expect Passage.read("{huge}-3") is none
}

fn shown(wanted: Str, music: Str) -> Text {
  passage = Passage.read(wanted) else panic("not a passage")
  passage.lay_out(bars_of(music)).map(bar_text).join(" | ")
}

test "a passage has those of its bars that the part has" {
  music = "C4/1 | [G7] | r/2 [N.C.] D4/2 | E4/1"
  expect shown("1", music) == "(C) C4/1"
  expect shown("2-3", music) == "(C) [G7] | r/2 [N.C.] D4/2"
  expect shown("4-9", music) == "(C) E4/1"
  expect shown("5-9", music) == ""
}

test "a passage opens with the key in force, unless it begins with a key" {
  music = "C4/2\nkey G\nC4/2\nkey F\n| C4/1 |\nkey D\nD4/1 | [D]\nkey A\nA4/1 |\nkey E"
  expect shown("1", music) == "(C) C4/2 (G 1♯) C4/2 (F 1♭)"
  expect shown("2-3", music) == "(F 1♭) C4/1 | (D 2♯) D4/1"
  expect shown("3", music) == "(D 2♯) D4/1"
  expect shown("4", music) == "(D 2♯) [D] (A 3♯) A4/1 (E 4♯)"
}

test "a note that's tied into a passage shows its sign, which lasts through the bar" {
  expect shown("2", "F#4/2~ | F#4/4 F#4/4 F4/4") == "(C) ♯F4/4 F4/4 ♮F4/4"
  expect shown("2-3", "F#4/2~ | F#4/2~ | F#4/4 F#4/4") == "(C) ♯F4/2~ | F4/4 ♯F4/4"
  expect shown("2-3", "F#4/2~ | [D7] | F#4/2") == "(C) [D7] | ♯F4/2"
  expect shown("2", "F4/2~ |\nkey G\nF4/4 F4/4") == "(G 1♯) ♮F4/4 F4/4"
  expect shown("2", "F#4/2~ |\nkey G\nF#4/4 F#4/4") == "(G 1♯) F4/4 F4/4"
}
