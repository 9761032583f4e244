# Notes

## Open questions
None.

## Rules that must always hold
1. No twist loses, duplicates or blends a pixel.
2. A twist never disturbs another ring.
3. The right combination gives me my picture back byte for byte, even after the locked picture has
   been saved and reloaded, by this version of the program or a later one.
4. A twist really turns its ring, by three wrapping shears, and a pixel that lands outside the ring
   always comes back.
5. A refused combination, a damaged picture or a failed save never spoils a file that I have. A
   guess that's called "still locked" never changes an *open picture* of mine: a valid picture with
   a whole seal that matches its own pixels. Commands that save to one OUT at once needn't take
   turns, so that leaves out a picture that arrives while the guess is being saved.
6. A few dozen twists of a million pixels take no more than a second or two, and only a couple of
   copies of the picture, whatever its shape and however steep the twists. That doesn't count the
   program's own 16 MB. Sealing, checking and unlocking keep to the same, with or without marks.
   For up to 48 twists on four cores, from a file or a pipe, that's two and a quarter copies.
7. `lock` warns of the seal just when undoing that same combination would say "still locked", and
   never saves a puzzle with unchanged pixels without warning me. It tells that by their CRC-32.
   Both warnings come only if the save worked, and the seal's is first.
8. If I seal with `--rings` and then lock, a ring that I never twisted, or that's been exactly
   undone, is never named. Every ring that doesn't match its mark is named, by `unlock` and `check`
   alike, whenever the verdict is "still locked".
9. Sealing changes no pixel and always gives an open picture. Sealing that again in the same way
   changes no byte.
10. Without `--afresh`, `seal` never seals a puzzle that has an unanswered clue, or a picture that
    has a whole seal and isn't open. If both are so, its message is about the seal.
11. `check` prints a puzzle's clue exactly as I gave it.
12. A puzzle has the same pixels with a clue as without one.
13. After Ctrl-C, a request to terminate or a hangup, no command leaves an unfinished file. OUT is
    as it was, or whole. The command still ends promptly by that signal, even while it waits on a
    pipe. If the signal comes too late to stop a save, `lock` first gives its warnings, and waits up
    to a second for standard error to take them. `unlock` may end without its verdict. A signal that
    was ignored from the start stays ignored.

## Other rules

### What saved puzzles depend on
- The rings turn around the pixel at half the width and half the height, rounded down and counted
  from 0. A slide of exactly half a pixel rounds away from zero. Changing either, the rings or the
  slopes would stop saved puzzles from unlocking. The combination is never saved.
- A seal is "ringsafe seal " and the pixels' CRC-32 in eight lower-case hex digits, anywhere in the
  header. A picture without a whole seal gets no verdict.
- Marks are "ringsafe rings" and twelve checksums, for A to L, each a space and eight lower-case hex
  digits, anywhere in the header and whatever follows them. Each is the CRC-32 of its ring's pixels
  in the file's order. The first whole set counts, and only beside a whole seal.
- `seal` writes these lines, each with a line feed: `P5`, the seal, any marks, IN's comments byte
  for byte, the width and height without leading zeros, and `255`. It drops all of a comment that
  holds a whole seal or whole marks. A comment runs from its first `#` to a CR or LF.
- A clue is a whole comment: "# ringsafe clue ", the CRC-32 of the pixels that it was added to in
  eight lower-case hex digits, any number of `+`, a space, and the clue with a tab for each space.
  So no clue can be taken for a seal or marks. The first such comment counts. `lock` puts it, with a
  line feed, after `P5` and the blanks that follow that.
- A clue is *answered* if the pixels match its checksum or the seal. For rule 3, `unlock` takes an
  answered clue off its attempt. If IN's clue is already answered, `lock` adds a `+` to it, and
  `unlock` takes off a `+`, if there is one, in place of the clue.

### The commands
- A ring's letter can be in either case. An empty combination is refused.
- A very small angle may move nothing in a ring that's only a few pixels across.
- `--clue` takes the next argument, even one that starts with a dash. If it's repeated, the last
  counts. Its text is judged before the combination and the files.
- A PGM file with anything after its pixels, such as a second picture, is refused.
- A guess that's "still locked" exits with 1 if OUT is an open picture, even one that couldn't have
  been replaced anyway. An ordinary file that changes while it's read counts as one that can't be
  read.
- The verdict compares with the picture as it was drawn or sealed. So one that was retouched in an
  editor that keeps comments is "still locked" even when it has been restored.
- `unlock`'s verdict and `lock`'s warnings go to standard error. `check` and `show` print on
  standard output.
- Without `--seed`, the sitter is always the same.
- `show` never enlarges a picture. It fits the terminal, or else 72 columns, and uses characters for
  shades if it can't use at least 256 colors.
