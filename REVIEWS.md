# Reviews

## 2027-01-07, of d496a65
I found one small bug, in the memory limit. I saw no wrong pixel, wrong verdict or crash.

### What I tried
- About 5,000 random pictures against a separate model of the twist, with odd shapes, odd headers,
  and clues that look like seals, marks or options. Each was locked, checked and unlocked, both at
  once and a twist at a time. The pixels, verdicts, wrong rings and clues all matched.
- Time and memory, on about 8,500 shapes and combinations of up to 34 million pixels. The slowest at
  a million pixels took 0.23 s. A picture of 65,535 by 65,535 with marks and a clue came back byte
  for byte. Headers of 20 MB and a combination of 20,000 twists each took about a second or less.
- Bad twists and clues, files that are cut short, doubled or replaced while they're read, links, odd
  file names, `lock` piped into `unlock`, closed streams, a full device, and being killed.

### Bug: a tall, thin picture takes more memory than is promised
    { echo 'P5 16 65535 255'; seq 200000 | head -c 1048560; } > thin.pgm
    ringsafe lock thin.pgm -o locked.pgm $(yes K+90 | head -n 48)

- **The right answer** is a peak of at most 18.4 MB. Rule 6 of NOTES.md allows a couple of copies and
  16 MB "whatever its shape and however steep the twists", and README.md makes that two and a
  quarter copies.
- **The program** held 19.4 to 23.8 MB in ten runs on four cores (peak resident size), and `unlock`
  18.0 to 22.6 MB. It grows with the twists of one ring: 10.6 MB for 4, about 26 MB for 200, and
  about 35 MB for 2,000. A picture of 43 by 65,535 with 48 of `L+61` took 28.3 MB, against 22.3 MB.
- The pixels are right, and square and wide pictures kept to the limit. README.md warns that the
  limit "isn't certain for every picture", but rule 6 makes no such exception.

### For the owner to decide
These follow the rules in README.md and NOTES.md, but could hurt a user. I saw each of them. Here
photo.pgm has no seal, and sealed.pgm is that picture sealed with `--rings`.

1. **A wrong guess can replace your only original.** `unlock puzzle.pgm -o photo.pgm C+3` replaces
   the photograph, since it has no seal. If the puzzle has none, a wrong guess replaces even
   sealed.pgm, prints nothing and exits with 0. Should `unlock` be more careful with these?
2. **Sealing a puzzle that had no seal reverses its verdicts, with no warning.** Lock photo.pgm with
   `C+33 --clue riddle`, and `seal` the puzzle. `check` now calls the scrambled picture open. The
   right combination says "still locked", and takes the clue off. Should `seal` warn or refuse when
   a picture has a clue that isn't answered yet?
3. **A partial guess loses a clue that came with a second lock.** Lock sealed.pgm with `C+33`, and
   lock that with `H+20 --clue riddle`. Unlocking with `H+20` says "still locked", and the attempt
   has no clue, though the ticket says that a partial attempt keeps it. Starting from photo.pgm,
   unlocking with `C+33 H+20` leaves the clue on, so the file isn't the original byte for byte.
   This is the second open question in NOTES.md.
4. **Guesses that run side by side can lose the solved picture.** With a right and a wrong guess at
   a 6,000-pixel portrait started together on one OUT, the wrong one was left there in 19 of 40
   runs. Rule 5 allows that, but it isn't rare.
