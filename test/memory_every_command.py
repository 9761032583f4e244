#!/usr/bin/env python3
# Checks that every command that holds a picture keeps to the memory limit, on a few large ones.
from helpers import expect_within_limit, peak_bytes, peak_of_round_trip, write_noise

STEEP = "I+85 J+85 K+85 L+85 "
MIXED = "A+80 B-50 C+33 D-85 E+60 F-25 G+88 H-45 I+1 J-70 K+89 L-47 "

# Steep twists of an upright picture make the most strays. Four of a ring fit in one pass.
CASES = [
    (4000, 6000, STEEP * 9),
    (4000, 6000, STEEP * 4),
    (4000, 6000, STEEP),
    (4000, 6000, MIXED * 4),
    (4000, 12000, "G-90 H+90 I-90 J+90 K-90 L+90 " * 5),
    (6000, 4000, STEEP * 9),
    (5000, 5000, "I+60 J+60 K+60 L+60 " * 5),
    (400, 60000, MIXED * 5),
    (60000, 400, MIXED * 5),
]

for width, height, twists in CASES:
    write_noise("in.pgm", width, height)
    peak = max(
        peak_of_round_trip("in.pgm", twists),
        peak_bytes("lock", "in.pgm", "-o", "/dev/stdout", twists),
        peak_bytes("lock", "in.pgm", "-o", "locked.pgm", "--clue", "Round", twists),
        peak_bytes("unlock", "locked.pgm", "-o", "/dev/stdout", twists),
        peak_bytes("seal", "in.pgm", "-o", "/dev/stdout"),
        peak_bytes("seal", "in.pgm", "-o", "marked.pgm", "--rings"),
        peak_bytes("unlock", "marked.pgm", "-o", "attempt.pgm", twists, exit_code=1),
        peak_bytes("check", "attempt.pgm", exit_code=1),
    )
    expect_within_limit(peak, width, height, f"with {len(twists.split())} twists")
