# Notes

## Open questions
1. Should commands that save to the same OUT at once take turns? They don't. A wrong guess looks at
   OUT after writing its attempt, and an open picture that arrives between that look and the end of
   its save is replaced. Taking turns needs a lock on OUT's folder, which the program's limits don't
   let it reach. So guesses that run side by side need a name each.

## Rules that must always hold
1. No twist loses, duplicates or blends a pixel.
2. A twist never disturbs another ring.
3. The right combination gives me my picture back byte for byte, even after the locked picture has
   been saved and reloaded, by this version of the program or a later one.
4. A twist really turns its ring, by three wrapping shears, and a pixel that lands outside the ring
   always comes back.
5. A refused combination, a damaged picture or a failed save never spoils a file that I have. A
   guess that's called "still locked" never changes an *open picture* of mine: a valid picture with
   a whole seal that matches its own pixels. Question 1 is about one that's saved at the same time.
6. A few dozen twists of a million pixels take no more than a second or two, and only a couple of
   copies of the picture, whatever its shape and however steep the twists. That doesn't count the
   program's own 16 MB.
7. `lock` warns just when undoing that same combination would say "still locked".

## Other rules
- The rings turn around the pixel at half the width and half the height, rounded down and counted
  from 0. A slide of exactly half a pixel rounds away from zero. Changing either, the rings or the
  slopes would stop saved puzzles from unlocking.
- `lock` and `unlock` refuse to save over their input. Any other file named by `--out` is replaced,
  except by a guess that's "still locked". That leaves an open picture alone and exits with 1, even
  if it couldn't have been replaced anyway. It leaves an ordinary file that can't be read, or that
  changes while it's read, and exits with 3.
- They copy the input's header as it is, comments and all. The combination is never saved.
- A PGM file with anything after its pixels, such as a second picture, is refused.
- A ring's letter can be in either case. An empty combination and an angle of 0 are refused.
- A very small angle may move nothing in a ring that's only a few pixels across. A twist that moves
  nothing gets no warning.
- A pipe named as IN is read to its end before it's judged.
- The verdict compares with the portrait as it was drawn. So one that was retouched in an editor
  that keeps comments is "still locked" even when it has been restored.
- `lock` neither refuses nor seals afresh a picture that doesn't match its seal. It saves it and
  exits with 0, and warns only if the save worked.
- A seal is "ringsafe seal " and eight lower-case hex digits, anywhere in the header. A picture
  without a whole seal gets no verdict.
- The verdict and the warning go to standard error.
- Without `--seed`, the sitter is always the same.
- `show` never enlarges a picture. It fits the terminal, or else 72 columns, and uses characters for
  shades if it can't use at least 256 colors.
