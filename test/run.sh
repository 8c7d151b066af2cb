#!/bin/sh
# Tries the built program, $PROGRAM, in an empty folder.
set -eu

"$PROGRAM" --help | grep -q usage
"$PROGRAM" mirror woo | grep -q '^W  *O '

# Prints a script with $1 rounds, each of 11 half beats and 6 chimes, and then one more letter.
rounds() {
  awk -v count="$1" 'BEGIN { while (count--) print "in: ~/mud\nout: suds /"; print "in: a" }'
}

# A chart has no limit on its length.
rounds 50000 > long.glass
"$PROGRAM" play long.glass | tail -n 1 > verdict
grep -qx '300,000 chimes. Inside 0, outside 300,000. Outside wins.' verdict

# The same script is too long for a WAV file, so nothing is saved.
code=0
"$PROGRAM" play long.glass -o refused 2> error || code=$?
[ "$code" = 1 ]
grep -q 'too long' error
[ ! -e refused ]

# This one lasts nearly eight minutes.
rounds 200 | "$PROGRAM" play - -o take > /dev/null
[ "$(wc -c < take/duet.wav)" -eq $((44 + (200 * 11 + 2) * 9450 * 4)) ]
tail -n 1 take/score.svg | grep -qx '</svg>'

# A script that's redirected to standard input isn't overwritten either.
mkdir kept
for name in duet.wav score.svg; do
  rounds 1 > "kept/$name"
  code=0
  "$PROGRAM" play - -o kept < "kept/$name" > /dev/null 2> error || code=$?
  rounds 1 | cmp - "kept/$name"
  [ "$code" = 1 ]
  grep -q 'would overwrite the script' error
done

# Neither output replaces the other through a link, even if its target isn't there yet.
for link in 'duet.wav linked/score.svg' 'score.svg linked/duet.wav'; do
  mkdir linked
  ln -s $link
  code=0
  rounds 1 | "$PROGRAM" play - -o linked > /dev/null 2> error || code=$?
  [ "$code" = 3 ]
  grep -q 'lead to the same file' error
  [ "$(ls -A linked | wc -l)" -eq 1 ]
  rm -r linked
done

# The old score is removed along the way, but the new one still gets its permissions.
chmod 600 take/score.svg
rounds 1 | "$PROGRAM" play - -o take > /dev/null
ls -l take/score.svg | grep -q '^-rw-------'
