#!/bin/sh
# Runs each command on 120,000 notes, which is about twenty tangos for a full orchestra.
set -eu
awk 'BEGIN {
  for (part = 1; part <= 12; part++) {
    print "part Violin " part "\nrange G3 E7\nkey Dm\ntime 2/4"
    for (bar = 1; bar <= 2500; bar++) print "[Dm] D4/8 F4/8 Bb4/8 C#5/8 |"
  }
}' > in

"$PROGRAM" shift in --to Fm > new
"$PROGRAM" shift new --to Dm | cmp - in
test "$("$PROGRAM" page in --to Fm | tail -n 1)" = '  bar 2500: [Fm] F4/8 A4/8 D5/8 ♮E5/8'
test "$("$PROGRAM" compare in --to Fm | tail -n 1)" \
  = 'Accidentals in all parts: 90000 old, 30000 new, 60000 saved'

"$PROGRAM" page in --to Fm --bars 2-9999 > passage
test "$(grep -c '^  bar ' passage) $(grep -c '^  bar 2: (Fm 4♭) ' passage)" = '29988 12'

# Only the very last bar is miscounted, so every bar has to be counted.
sed '$s/|/r\/8 |/' in | "$PROGRAM" page - --to Fm --bars 1 > passage 2> warnings
test "$(cat warnings)" = "transposer: Violin 12, bar 2500: it's 1/8 longer than its time, 2/4"

"$PROGRAM" export in --to Fm > xml
test "$(grep -c '^<note>' xml) $(grep -c '<accidental>' xml)" = '120000 30000'
