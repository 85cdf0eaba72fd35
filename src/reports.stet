// What the command prints for people to read.
import ./pages
import ./scores { Part, Score }

pub fn page(score: Score) -> Text { score.parts.map(part_page).join("\n") }

fn part_page(part: Part) -> Text {
  var text = "{part.title()}\n"
  for at, bar in pages.lay_out(part.items) { text.add("  bar {at + 1}: {bar}\n") }
  text
}
