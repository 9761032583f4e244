#!/usr/bin/env python3
# Checks that up to 48 twists keep to the memory limit where there's least to spare. memory.py tries
# every command, on fewer shapes.
import filecmp
import os
import random
import subprocess
import sys

COPIES = 2.25
OVERHEAD = 16_000_000


def peak_bytes(command, source, out, twists, is_piped):
    """The system never reports less than this script held, so it mustn't hold a picture."""
    feeder = subprocess.Popen(["cat", source], stdout=subprocess.PIPE) if is_piped else None
    child = subprocess.Popen(
        [os.environ["PROGRAM"], command, "/dev/stdin" if is_piped else source, "-o", out, twists],
        env={"STET_CORES": "4"},
        stdin=feeder and feeder.stdout,
        stderr=subprocess.DEVNULL,
    )
    _, status, usage = os.wait4(child.pid, 0)
    if status != 0:
        sys.exit(f"{child.args[1:]} failed")
    if feeder:
        feeder.wait()
    return usage.ru_maxrss * (1 if sys.platform == "darwin" else 1024)


def round_trip(width, height, twists, is_piped):
    with open("in.pgm", "wb") as file:
        file.write(b"P5 %d %d 255\n" % (width, height))
        for _ in range(height):
            file.write(os.urandom(width))

    peak = max(
        peak_bytes("lock", "in.pgm", "locked.pgm", twists, is_piped),
        peak_bytes("unlock", "locked.pgm", "opened.pgm", twists, is_piped),
    )
    limit = COPIES * width * height + OVERHEAD
    way = "a pipe" if is_piped else "a file"
    case = f"{width} by {height} from {way}, with {len(twists.split())} twists like {twists[:4]}"
    print(f"{case}: {peak / 1e6:.1f} MB of {limit / 1e6:.1f}")
    if peak > limit:
        sys.exit(f"{case} took too much memory")
    filecmp.clear_cache()
    if not filecmp.cmp("in.pgm", "opened.pgm", shallow=False):
        sys.exit(f"{case} didn't come back")


def steep_twists(count):
    rings, angle = draw.choice(["L", "L", "KL", "IJKL"]), draw.randint(75, 90)
    return " ".join(f"{rings[at % len(rings)]}+{angle}" for at in range(count))


draw = random.Random(1)

# Steep twists of an upright picture make the most strays. A pipe's bytes are gathered in a list
# that keeps doubling, so these sizes are on either side of each power of two.
for megapixels in [6, 8, 9, 12, 16, 17, 24, 30, 31, 33, 34]:
    width = int((megapixels * 1e6 / draw.uniform(1.2, 2.5)) ** 0.5)
    round_trip(width, megapixels * 1_000_000 // width, steep_twists(draw.randint(20, 48)), True)

# A small picture has little but the program's own 16 MB. These go from the thinnest to the widest.
for height in [65_535, 45_000, 20_000, 5000, 2500, 1500, 1000, 100]:
    for _ in range(5):
        width = draw.randint(500_000, 4_000_000) // height
        round_trip(width, height, steep_twists(draw.choice([4, 16, 48, 48])), draw.random() < 0.5)

round_trip(4480, 6720, "L+90 " * 36, is_piped=True)
round_trip(16, 65_535, "K+90 " * 48, is_piped=False)
round_trip(43, 65_535, "L+61 " * 48, is_piped=False)
