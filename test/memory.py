#!/usr/bin/env python3
# Checks that every command holds only a couple of copies of a picture, whatever its shape, and
# that a file is refused, previewed or spared without being held at all.
import filecmp
import os
import subprocess
import sys
import zlib

# Two copies, a quarter of one for patches, and some room for the program and its threads.
COPIES = 2.25
OVERHEAD = 16_000_000

STEEP = "I+85 J+85 K+85 L+85 "
MIXED = "A+80 B-50 C+33 D-85 E+60 F-25 G+88 H-45 I+1 J-70 K+89 L-47 "

# Steep twists of an upright picture make the most strays. Four of a ring fit in one pass.
CASES = [
    (4000, 6000, STEEP * 9),
    (4000, 6000, STEEP * 4),
    (4000, 6000, STEEP),
    (4000, 6000, MIXED * 4),
    (4000, 12000, "G-90 H+90 I-90 J+90 K-90 L+90 " * 5),
    (6000, 4000, STEEP * 9),
    (5000, 5000, "I+60 J+60 K+60 L+60 " * 5),
    (400, 60000, MIXED * 5),
    (60000, 400, MIXED * 5),
]

# Each kind of damage: what the file starts with, and how many bytes follow. The headers have a
# place for a comment.
AREA = 20_000 * 10_000
DAMAGED = [
    ("another format", b"P6%s 20000 10000 255\n", 3 * AREA),
    ("a damaged header", b"P5%s 20000 x 255\n", AREA),
    ("a header with no end", b"P5%s 20000 10000 255", AREA),
    ("too long a side", b"P5%s 100000 2000 255\n", AREA),
    ("16-bit greys", b"P5%s 20000 10000 65535\n", 2 * AREA),
    ("too few pixels", b"P5%s 20000 10000 255\n", AREA - 1),
    ("too many pixels", b"P5%s 20000 10000 255\n", AREA + 1),
]


def peak_bytes(*arguments, exit_code=0):
    """Runs the program, and returns the most memory that it held. What it prints is thrown away."""
    child = subprocess.Popen(
        [os.environ["PROGRAM"], *arguments],
        env={"STET_CORES": "4"},
        stdout=subprocess.PIPE,
        stderr=subprocess.STDOUT,
    )
    while child.stdout.read(1 << 16):
        pass
    _, status, usage = os.wait4(child.pid, 0)
    if os.waitstatus_to_exitcode(status) != exit_code:
        sys.exit(f"{arguments} didn't exit with {exit_code}")
    return usage.ru_maxrss * (1 if sys.platform == "darwin" else 1024)


def write_large(start, size):
    """Writes large.pgm, with so many zeros after its start. They needn't take any disk."""
    with open("large.pgm", "wb") as file:
        file.write(start)
        file.truncate(len(start) + size)


def expect_not_held(case, *arguments, exit_code):
    peak = peak_bytes(*arguments, exit_code=exit_code)
    if peak > 2 * OVERHEAD:
        sys.exit(f"{arguments[0]} took {peak // 1_000_000} MB for {case}")


write_large(b"\0\0\0 ftypisom", 500_000_000)
expect_not_held("a film", "show", "large.pgm", exit_code=2)

# The program's first read is of 4,096 bytes, and some of these headers end on either side of it.
for length in [0, 4070, 4080, 4090, 100_000]:
    comment = b"#" + b"x" * length + b"\n"
    for damage, header, size in DAMAGED:
        write_large(header % comment, size)
        case = f"{damage} and a comment of {length}"
        expect_not_held(case, "show", "large.pgm", exit_code=2)
        expect_not_held(case, "check", "large.pgm", exit_code=2)
        expect_not_held(case, "seal", "large.pgm", "-o", "out.pgm", exit_code=2)
        for command in ["lock", "unlock"]:
            expect_not_held(case, command, "large.pgm", "-o", "out.pgm", "C+30", exit_code=2)

    write_large(b"P5%s 20000 10000 255\n" % comment, AREA)
    expect_not_held(f"a picture with a comment of {length}", "show", "large.pgm", exit_code=0)


def expect_guess_over_large(case, is_spared):
    """Makes a wrong guess at a small puzzle, with large.pgm as OUT."""
    with open("puzzle.pgm", "wb") as file:
        file.write(b"P5\n# ringsafe seal 8da988af\n3 3\n255\ngdahebifc")
    expect_not_held(f"{case} at OUT", "unlock", "puzzle.pgm", "-o", "large.pgm", "L+90", exit_code=1)
    if (os.path.getsize("large.pgm") >= AREA) != is_spared:
        sys.exit(f"a wrong guess {'replaced' if is_spared else 'spared'} {case}")


checksum = 0
for _ in range(10_000):
    checksum = zlib.crc32(bytes(20_000), checksum)

write_large(b"P5 #ringsafe seal %08x\n20000 10000 255\n" % checksum, AREA)
expect_guess_over_large("an open picture", is_spared=True)
write_large(b"P5 #ringsafe seal %08x\n20000 10000 255\n" % (checksum ^ 1), AREA)
expect_guess_over_large("a locked picture", is_spared=False)
write_large(b"P5 #", AREA)
expect_guess_over_large("a comment with no end", is_spared=False)
write_large(b"P5 #", AREA)
with open("large.pgm", "ab") as file:
    file.write(b"ringsafe seal c363244c\n2 2\n255\nwxyz")
expect_guess_over_large("an open picture with a huge comment", is_spared=True)

for width, height, twists in CASES:
    with open("in.pgm", "wb") as file:
        file.write(b"P5 %d %d 255\n" % (width, height))
        for _ in range(height):
            file.write(os.urandom(width))

    peak = max(
        peak_bytes("lock", "in.pgm", "-o", "locked.pgm", twists),
        peak_bytes("lock", "in.pgm", "-o", "/dev/stdout", twists),
        peak_bytes("unlock", "locked.pgm", "-o", "opened.pgm", twists),
        peak_bytes("lock", "in.pgm", "-o", "locked.pgm", "--clue", "Round", twists),
        peak_bytes("unlock", "locked.pgm", "-o", "/dev/stdout", twists),
        peak_bytes("seal", "in.pgm", "-o", "/dev/stdout"),
        peak_bytes("seal", "in.pgm", "-o", "marked.pgm", "--rings"),
        peak_bytes("unlock", "marked.pgm", "-o", "attempt.pgm", twists, exit_code=1),
        peak_bytes("check", "attempt.pgm", exit_code=1),
    )
    case = f"{width} by {height} with {len(twists.split())} twists"
    print(f"{case}: {peak // 1_000_000} MB, or {peak / (width * height):.2f} copies")
    if peak > COPIES * width * height + OVERHEAD:
        sys.exit(f"{case} took too much memory")
    filecmp.clear_cache()
    if not filecmp.cmp("in.pgm", "opened.pgm", shallow=False):
        sys.exit(f"{case} didn't come back")
