// What the command prints for people to read.
import printf
import ./pages
import ./scores { Part, Score }

fn heading(part: Part) -> Text { printf.replace_control_chars(part.name) }

pub fn page(score: Score) -> Text { score.parts.map(part_page).join("\n") }

fn part_page(part: Part) -> Text {
  var text = "{heading(part)}\n"
  for at, bar in pages.lay_out(part.items) { text.add("  bar {at + 1}: {bar}\n") }
  text
}
