#!/usr/bin/env python3
# Checks that lock and unlock keep to the memory limit with up to 48 twists, on the many shapes and
# sizes that leave least to spare.
import random

from helpers import expect_within_limit, peak_of_round_trip, write_noise


def try_shape(width, height, twists, is_piped):
    write_noise("in.pgm", width, height)
    way = "a pipe" if is_piped else "a file"
    case = f"from {way}, with {len(twists.split())} twists like {twists[:4]}"
    expect_within_limit(peak_of_round_trip("in.pgm", twists, is_piped), width, height, case)


def steep_twists(count):
    rings, angle = draw.choice(["L", "L", "KL", "IJKL"]), draw.randint(75, 90)
    return " ".join(f"{rings[at % len(rings)]}+{angle}" for at in range(count))


draw = random.Random(1)

# Steep twists of an upright picture make the most strays. A pipe's bytes are gathered in a list
# that keeps doubling, so these sizes are on either side of each power of two.
for megapixels in [6, 8, 9, 12, 16, 17, 24, 30, 31, 33, 34]:
    width = int((megapixels * 1e6 / draw.uniform(1.2, 2.5)) ** 0.5)
    try_shape(width, megapixels * 1_000_000 // width, steep_twists(draw.randint(20, 48)), True)

# A small picture has little but the program's own 16 MB. These go from the thinnest to the widest.
for height in [65_535, 45_000, 20_000, 5000, 2500, 1500, 1000, 100]:
    for _ in range(5):
        width = draw.randint(500_000, 4_000_000) // height
        try_shape(width, height, steep_twists(draw.choice([4, 16, 48, 48])), draw.random() < 0.5)

try_shape(4480, 6720, "L+90 " * 36, is_piped=True)
try_shape(16, 65_535, "K+90 " * 48, is_piped=False)
try_shape(43, 65_535, "L+61 " * 48, is_piped=False)
