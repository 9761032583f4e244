#!/bin/sh
# Locks and unlocks million-pixel pictures with four dozen twists, within SPEC.md's two seconds.
# Sealing, checking and naming the wrong rings have the same limit, as does a puzzle with a clue.
set -eu

round='A+80 B-50 C+33 D-85 E+60 F-25 G+88 H-45 I+1 J-70 K+89 L-47'
combination="$round $round $round $round"

# Any arguments after the picture are options for lock.
round_trip() {
  timeout 2 "$PROGRAM" lock "$@" -o locked.pgm "$combination"
  if cmp -s "$1" locked.pgm; then echo "$1 wasn't scrambled"; exit 1; fi
  timeout 2 "$PROGRAM" unlock locked.pgm -o opened.pgm "$combination"
  cmp "$1" opened.pgm
  "$PROGRAM" show locked.pgm > preview.txt
}

# Runs a command, and expects it to name ring L alone.
names_ring_l() {
  code=0
  timeout 2 "$PROGRAM" "$@" > verdict.txt 2>&1 || code=$?
  [ "$code" = 1 ] && grep -qx 'Rings still wrong: L' verdict.txt
}

marked_round_trip() {
  timeout 2 "$PROGRAM" seal "$1" -o marked.pgm --rings
  round_trip marked.pgm
  timeout 2 "$PROGRAM" check opened.pgm
  names_ring_l unlock locked.pgm -o attempt.pgm "$combination L+1"
  names_ring_l check attempt.pgm
}

"$PROGRAM" portrait -o portrait.pgm
round_trip portrait.pgm
round_trip portrait.pgm --clue 'Four times round'
marked_round_trip portrait.pgm

# The longest sides that a picture can have. Nearly every shear wraps.
for size in '65535 16' '16 65535'; do
  { echo "P5 $size 255"; seq 200000 | head -c 1048560; } > thin.pgm
  round_trip thin.pgm
  round_trip thin.pgm --clue 'Four times round'
  marked_round_trip thin.pgm
done
