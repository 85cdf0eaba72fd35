#!/bin/sh
# Runs the built program, $PROGRAM, on the example, beside the old transposer.
set -eu
project="$(dirname "$0")/.."
cp "$project/examples/tango.notes" tango

# This is README.md's first example.
"$PROGRAM" shift "$project/examples/phrase.notes" --to Cm > new 2>&1
diff - new <<'END'
part Voice
range A3 E5
key Cm
time 2/4
[Fm] Ab4/4 F4/4 | [G7] G4/4 B3/4 | [Cm] Eb4/4 C4/4 |
END

"$PROGRAM" shift tango --up m3 > new
grep -qF '[Gm7b5/Bb] Bb2/4 [C7] C3/4' new

# Respelled with sharps, it's what the old transposer writes.
python3 "$project/legacy/notelist.py" tango 3 > old
python3 "$project/legacy/notelist.py" new 0 | cmp - old

"$PROGRAM" shift - --down m3 < new | cmp - tango

# The example exports, and another program can read it.
"$PROGRAM" export tango --to Cm > tango.musicxml
python3 - <<'END'
from xml.etree import ElementTree

score = ElementTree.parse("tango.musicxml")
assert [name.text for name in score.iter("part-name")] == ["Voice", "Violin", "Bass"]
assert [sign.text for sign in score.iter("sign")] == ["G", "G", "F"]
for part in score.iter("part"):
    assert [sum(int(each.text) for each in bar.iter("duration")) for bar in part] == [384] * 8
END

# It can also read a name that has every character that a name can hold.
python3 - <<'END'
import os, subprocess
from xml.etree import ElementTree

characters = map(chr, [*range(0xD800), *range(0xE000, 0x110000)])
name = "".join(each for each in characters if each != "%" and not each.isspace())
notes = f"part {name}\nkey C\ntime 2/4\nr/2".encode()
command = [os.environ["PROGRAM"], "export", "-", "--up", "P1"]
ElementTree.fromstring(subprocess.check_output(command, input=notes))
END

# A run whose warnings can't be written mustn't pass for one that had none.
if [ -c /dev/full ]; then
  "$PROGRAM" shift tango --up P1 > new 2> /dev/full
  code=0
  "$PROGRAM" shift tango --down P8 > new 2> /dev/full || code=$?
  test "$code" = 2
fi
