# Notes

## Open questions
1. Should `unlock` replace an existing file with a wrong attempt? It does, so a wrong guess with
   `-o sitter.pgm` scrambles the setter's original, which strains rule 5. It could refuse an
   existing file, but then a solver would need a new name for each guess.

## Rules that must always hold
1. No twist loses, duplicates or blends a pixel.
2. A twist never disturbs another ring.
3. The right combination gives me my picture back byte for byte, even after the locked picture has
   been saved and reloaded, by this version of the program or a later one.
4. A twist really turns its ring, by three wrapping shears, and a pixel that lands outside the ring
   always comes back.
5. A mistyped combination, a damaged picture or a failed save never spoils a file that I have.
6. A few dozen twists of a million pixels take no more than a second or two, and only a couple of
   copies of the picture, whatever its shape and however steep the twists. That doesn't count the
   program's own 16 MB.
7. `lock` warns just when undoing that same combination would say "still locked".

## Other rules
- The rings turn around the pixel at half the width and half the height, rounded down and counted
  from 0. A slide of exactly half a pixel rounds away from zero. Changing either, the rings or the
  slopes would stop saved puzzles from unlocking.
- `lock` and `unlock` refuse to save over their input. Any other file named by `--out` is replaced.
- They copy the input's header as it is, comments and all. The combination is never saved.
- A PGM file with anything after its pixels, such as a second picture, is refused.
- A ring's letter can be in either case. An empty combination and an angle of 0 are refused.
- A very small angle may move nothing in a ring that's only a few pixels across. A twist that moves
  nothing gets no warning.
- A pipe named as IN is read to its end before it's judged.
- The verdict compares with the portrait as it was drawn. So one that was retouched in an editor
  that keeps comments is "still locked" even when it has been restored.
- `lock` neither refuses nor seals afresh a picture that doesn't match its seal. It saves it and
  exits with 0, and warns only if the save worked.
- A seal is "ringsafe seal " and eight lower-case hex digits, anywhere in the header. A picture
  without a whole seal gets no verdict.
- The verdict and the warning go to standard error.
- Without `--seed`, the sitter is always the same.
- `show` never enlarges a picture. It fits the terminal, or else 72 columns, and uses characters for
  shades if it can't use at least 256 colors.
