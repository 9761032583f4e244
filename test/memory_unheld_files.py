#!/usr/bin/env python3
# Checks that a large file is refused, previewed or spared without being held in memory.
import os
import sys
import zlib

from helpers import OVERHEAD, peak_bytes, write_zeros

# Each kind of damage: what the file starts with, and how many bytes follow. The headers have a
# place for a comment.
AREA = 20_000 * 10_000
DAMAGED = [
    ("another format", b"P6%s 20000 10000 255\n", 3 * AREA),
    ("a damaged header", b"P5%s 20000 x 255\n", AREA),
    ("a header with no end", b"P5%s 20000 10000 255", AREA),
    ("too long a side", b"P5%s 100000 2000 255\n", AREA),
    ("16-bit greys", b"P5%s 20000 10000 65535\n", 2 * AREA),
    ("too few pixels", b"P5%s 20000 10000 255\n", AREA - 1),
    ("too many pixels", b"P5%s 20000 10000 255\n", AREA + 1),
]


def expect_not_held(case, *arguments, exit_code):
    peak = peak_bytes(*arguments, exit_code=exit_code)
    if peak > 2 * OVERHEAD:
        sys.exit(f"{arguments[0]} took {peak // 1_000_000} MB for {case}")


write_zeros("large.pgm", b"\0\0\0 ftypisom", 500_000_000)
expect_not_held("a film", "show", "large.pgm", exit_code=2)

# The program's first read is of 4,096 bytes, and some of these headers end on either side of it.
for length in [0, 4070, 4080, 4090, 100_000]:
    comment = b"#" + b"x" * length + b"\n"
    for damage, header, size in DAMAGED:
        write_zeros("large.pgm", header % comment, size)
        case = f"{damage} and a comment of {length}"
        expect_not_held(case, "show", "large.pgm", exit_code=2)
        expect_not_held(case, "check", "large.pgm", exit_code=2)
        expect_not_held(case, "seal", "large.pgm", "-o", "out.pgm", exit_code=2)
        for command in ["lock", "unlock"]:
            expect_not_held(case, command, "large.pgm", "-o", "out.pgm", "C+30", exit_code=2)

    write_zeros("large.pgm", b"P5%s 20000 10000 255\n" % comment, AREA)
    expect_not_held(f"a picture with a comment of {length}", "show", "large.pgm", exit_code=0)


def expect_guess_over_large(case, is_spared):
    """Makes a wrong guess at a small puzzle, with large.pgm as OUT."""
    with open("puzzle.pgm", "wb") as file:
        file.write(b"P5\n# ringsafe seal 8da988af\n3 3\n255\ngdahebifc")
    guess = ["unlock", "puzzle.pgm", "-o", "large.pgm", "L+90"]
    expect_not_held(f"{case} at OUT", *guess, exit_code=1)
    if (os.path.getsize("large.pgm") >= AREA) != is_spared:
        sys.exit(f"a wrong guess {'replaced' if is_spared else 'spared'} {case}")


checksum = 0
for _ in range(10_000):
    checksum = zlib.crc32(bytes(20_000), checksum)

write_zeros("large.pgm", b"P5 #ringsafe seal %08x\n20000 10000 255\n" % checksum, AREA)
expect_guess_over_large("an open picture", is_spared=True)
write_zeros("large.pgm", b"P5 #ringsafe seal %08x\n20000 10000 255\n" % (checksum ^ 1), AREA)
expect_guess_over_large("a locked picture", is_spared=False)
write_zeros("large.pgm", b"P5 #", AREA)
expect_guess_over_large("a comment with no end", is_spared=False)
write_zeros("large.pgm", b"P5 #", AREA)
with open("large.pgm", "ab") as file:
    file.write(b"ringsafe seal c363244c\n2 2\n255\nwxyz")
expect_guess_over_large("an open picture with a huge comment", is_spared=True)
