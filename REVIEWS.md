# Reviews

## 2027-01-07, of d496a65
I found one small bug, in the memory limit. I saw no wrong pixel, wrong verdict or crash.

### What I tried
- About 5,000 random pictures against a separate model of the twist, with odd shapes, odd headers,
  and clues that look like seals, marks or options. Each was locked, checked and unlocked, both at
  once and a twist at a time. The pixels, verdicts, wrong rings and clues all matched.
- Time and memory, on about 8,500 shapes and combinations of up to 34 million pixels. The slowest at
  a million pixels took 0.23 s. A picture of 65,535 by 65,535 with marks and a clue came back byte
  for byte. Headers of 20 MB and a combination of 20,000 twists each took about a second or less.
- Bad twists and clues, files that are cut short, doubled or replaced while they're read, links, odd
  file names, `lock` piped into `unlock`, closed streams, a full device, and being killed.

### Bug: a tall, thin picture takes more memory than is promised
    { echo 'P5 16 65535 255'; seq 200000 | head -c 1048560; } > thin.pgm
    ringsafe lock thin.pgm -o locked.pgm $(yes K+90 | head -n 48)

- **The right answer** is a peak of at most 18.4 MB. Rule 6 of NOTES.md allows a couple of copies and
  16 MB "whatever its shape and however steep the twists", and README.md makes that two and a
  quarter copies.
- **The program** held 19.4 to 23.8 MB in ten runs on four cores (peak resident size), and `unlock`
  18.0 to 22.6 MB. It grows with the twists of one ring: 10.6 MB for 4, about 26 MB for 200, and
  about 35 MB for 2,000. A picture of 43 by 65,535 with 48 of `L+61` took 28.3 MB, against 22.3 MB.
- The pixels are right, and square and wide pictures kept to the limit. README.md warns that the
  limit "isn't certain for every picture", but rule 6 makes no such exception.

### For the owner to decide
These follow the rules in README.md and NOTES.md, but could hurt a user. I saw each of them. Here
photo.pgm has no seal, and sealed.pgm is that picture sealed with `--rings`.

1. **A wrong guess can replace your only original.** `unlock puzzle.pgm -o photo.pgm C+3` replaces
   the photograph, since it has no seal. If the puzzle has none, a wrong guess replaces even
   sealed.pgm, prints nothing and exits with 0. Should `unlock` be more careful with these?
2. **Sealing a puzzle that had no seal reverses its verdicts, with no warning.** Lock photo.pgm with
   `C+33 --clue riddle`, and `seal` the puzzle. `check` now calls the scrambled picture open. The
   right combination says "still locked", and takes the clue off. Should `seal` warn or refuse when
   a picture has a clue that isn't answered yet?
3. **A partial guess loses a clue that came with a second lock.** Lock sealed.pgm with `C+33`, and
   lock that with `H+20 --clue riddle`. Unlocking with `H+20` says "still locked", and the attempt
   has no clue, though the ticket says that a partial attempt keeps it. Starting from photo.pgm,
   unlocking with `C+33 H+20` leaves the clue on, so the file isn't the original byte for byte.
   This is the second open question in NOTES.md.
4. **Guesses that run side by side can lose the solved picture.** With a right and a wrong guess at
   a 6,000-pixel portrait started together on one OUT, the wrong one was left there in 19 of 40
   runs. Rule 5 allows that, but it isn't rare.

## 2027-01-07, of 14b18dd
This second review looked where the first didn't. I found one more small bug in the memory limit,
and saw no wrong pixel, wrong verdict or crash. The bug above is still there.

### What I tried
- `portrait` against the first version of the program (33789c8), on about 9,800 sizes and seeds. All
  were the same byte for byte. So were 400 pictures that it locked and today's version unlocked.
- `show` against a separate model, on 600 pictures from both a file and a pipe. Also in terminals of
  odd sizes, and with each kind of color.
- About 1,600 random chains of ten `lock`, `unlock` and `seal` commands, with and without a clue.
  Every lock came back byte for byte. With no clue, each command did just what 04898b0 does.
- About 1,700 runs with a system call made to fail while reading, writing, syncing or renaming. No
  error left OUT half written, or let a wrong guess replace an open picture.
- Odd options and numbers, OUT as an open descriptor or a hard link, and a limit on a file's size.
- Memory with about 2,300 piped inputs, and with files of up to 655 million pixels.

### Bug: an upright photograph takes more memory than is promised if it comes through a pipe
    { echo 'P5 4480 6720 255'; seq 20000000 | head -c 30105600; } > tall.pgm
    cat tall.pgm | ringsafe lock /dev/stdin -o locked.pgm $(yes L+90 | head -n 36)

- **The right answer** is a peak of at most 83.7 MB, which is README.md's two and a quarter copies
  and 16 MB. Rule 6 of NOTES.md makes no exception for a pipe. README.md says that a pipe's picture
  is held whole, but `lock` holds a file's whole too.
- **The program** held 89.4 to 99.5 MB in ten runs on four cores (peak resident size), and `unlock`
  89.1 to 98.0 MB. With tall.pgm named as IN, `lock` held 76.6 to 79.3 MB.
- The excess is small, and the pixels are right. 43 of the 2,300 piped inputs were over. The
  worst were all upright, with a few dozen steep twists of the outer rings.

### For the owner to decide
The four questions above are still open. I saw each of these too.

5. **`lock` can save a puzzle that isn't scrambled at all, and say nothing.** Seal a drawing that has
   wide white margins, and lock it with `H+33 J-45 L+20`. It exits with 0, and no pixel has changed,
   so the setter would send out the answer. Four of `C+90` do the same to the default portrait.
   NOTES.md allows it. Should `lock` warn when the whole combination changes nothing?
6. **A sealed puzzle loses its clue when a wrong guess is taken back.** Lock a portrait with
   `C+33 --clue riddle`, and `seal --afresh` the puzzle. Unlock that with `H+20`, and the attempt
   with `H-20`. It says "Click!" and takes the clue off, though ring C is still scrambled. The ticket
   says that the clue stays if the puzzle is sealed. This is close to question 2.
7. **A pipe gets round "never save over their input".** `cat photo.pgm | ringsafe lock /dev/stdin -o
   photo.pgm C+33` replaces the only copy and exits with 0. The program can't tell, so perhaps
   README.md should say so.
8. **A large file that isn't a picture is held whole if it's piped in.** `check` took 2 GB to refuse
   2 GB of zeros, which it could tell from the first byte. README.md says that it will.
9. **Ctrl-C during a save leaves a hidden file.** Stopping `portrait -o x.pgm --size 50000` after half
   a second left 600 MB in `.x.pgm.….saving~`. It goes when x.pgm is next saved, and nothing tells
   the user of it.
