#!/bin/sh
# Runs the old Python transposer by itself, as the arranger used to.
set -eu
old="$(dirname "$0")/../legacy/notelist.py"

cat > in <<'END'
part Violin  % muted
range G3 E7
time  2/4
key Dm
[Dm] D4/8.  F4/16 Bb4/4~ | [A7b9/C#] Bb4/4 [N.C.] r/4 |
END
cat > expected <<'END'
part Violin  % muted
range G3 E7
time  2/4
key Cm
[Cm] C4/8.  D#4/16 G#4/4~ | [G7b9/B] G#4/4 [N.C.] r/4 |
END
python3 "$old" in -2 > out
diff expected out

if python3 "$old" in 60 2> err; then exit 1; fi
test "$(cat err)" = "notelist.py: line 5: Bb4 wouldn't stay between C-1 and G9"
