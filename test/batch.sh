#!/bin/sh
# Runs a setter's batch of puzzles, and checks that every portrait, puzzle and preview is the one
# that the first version of the program made.
set -eu

# Prints 48 twists, four to a ring, in an order and at angles that depend on the seed.
combination() {
  awk -v state="$1" '
    function below(n) { state = state * 48271 % 2147483647; return int(state / 16) % n }
    BEGIN {
      for (i = 0; i < 48; i++) {
        j = below(i + 1); rings[i] = rings[j]; rings[j] = substr("ABCDEFGHIJKL", i % 12 + 1, 1)
      }
      for (i = 0; i < 48; i++) {
        sign = below(2) ? "+" : "-"
        printf "%s%s%d ", rings[i], sign, 1 + below(90)
      }
    }'
}

set_puzzle() {
  twists=$(combination "$2")
  "$PROGRAM" lock "$1" -o puzzle.pgm "$twists"
  "$PROGRAM" show puzzle.pgm
  "$PROGRAM" unlock puzzle.pgm -o solved.pgm "$twists" 2>&1
  cmp "$1" solved.pgm >&2
  cksum "$1" puzzle.pgm
}

{
  for seed in $(seq 50); do
    "$PROGRAM" portrait -o portrait.pgm --seed "$seed"
    set_puzzle portrait.pgm "$seed"
  done

  "$PROGRAM" portrait -o poster.pgm --seed 51 --size 8000
  set_puzzle poster.pgm 51

  { echo 'P5 6000 4000 255'; seq 4000000 | head -c 24000000; } > own.pgm
  set_puzzle own.pgm 52
} > made.txt

sum=$(cksum < made.txt)
if [ "$sum" != '108630627 144047' ]; then echo "the batch has changed, to $sum"; exit 1; fi
