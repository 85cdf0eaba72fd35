test "a passage is one bar, or two in order" {
  expect Passage.read("5-8") == Passage { first: 5, last: 8 }
  expect Passage.read("1") == Passage { first: 1, last: 1 }
  expect Passage.read("9-10") == Passage { first: 9, last: 10 }
  expect Passage.read(each("5", "5-5", "05-005")) == Passage { first: 5, last: 5 }
}

test "anything else isn't a passage" {
  text = each(
    "",
    "-",
    "0",
    "0-3",
    "4-2",
    "10-9",
    "5-",
    "-5",
    "5--8",
    "1-2-3",
    "+5",
    "5-+8",
    " 5",
    "5 - 8",
    "5,8",
    "5–8",
    "5.0",
    "1e1",
    "five",
    "٥",
  )
  expect Passage.read(text) is none
}

test "a bar's number may be of any size" {
  huge = "9".repeat(30)
  expect Passage.read("3-{huge}") == Passage { first: 3, last: Size.largest() }
  expect Passage.read("{huge}-3") is none
}
