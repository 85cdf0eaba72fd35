// Lets tests run the real main, and the real Python, on a simulated machine.
import server/scenarios
import ./main

pub const duet = """
  part Violin
  range G3 E7
  key Dm
  A3/4 F4/4~ | F4/8 F4/8 C#4/4 |
  key D
  F#4/2 |
  part Bass
  key Dm
  [Dm] D2/2 | [A7/C#] C#2/4 r/4 |

  """

// The last warning about the duet, whose bass has no range.
pub const bass_warning = "transposer: Bass has no range, so its notes aren't checked\n"

// In `scene`, a command can name the file "duet".
pub fn with_tool(scene: fn()) {
  scenarios.run(main.main, autostart: false, files: [("duet", duet)], scene)
}
