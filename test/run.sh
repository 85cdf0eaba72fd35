#!/bin/sh
# Runs the built program, $PROGRAM, on the example, beside the old transposer.
set -eu
project="$(dirname "$0")/.."
cp "$project/examples/tango.notes" tango

"$PROGRAM" shift tango --up m3 > new
grep -qF '[Gm7b5/Bb] Bb2/4 [C7] C3/4' new

# Respelled with sharps, it's what the old transposer writes.
python3 "$project/legacy/notelist.py" tango 3 > old
python3 "$project/legacy/notelist.py" new 0 | cmp - old

"$PROGRAM" shift - --down m3 < new | cmp - tango

# A run whose warnings can't be written mustn't pass for one that had none.
if [ -c /dev/full ]; then
  "$PROGRAM" shift tango --up P1 > new 2> /dev/full
  code=0
  "$PROGRAM" shift tango --down P8 > new 2> /dev/full || code=$?
  test "$code" = 2
fi
