# What the Python scripts share. It has no #!, so it isn't run as a test.
import filecmp
import os
import subprocess
import sys

# The limit that README.md gives: so many copies of the picture, and some bytes for the program.
COPIES = 2.25
OVERHEAD = 16_000_000


def write_zeros(name, start, size):
    """Writes so many zeros after a file's start. They needn't take any disk."""
    with open(name, "wb") as file:
        file.write(start)
        file.truncate(len(start) + size)


def write_noise(name, width, height):
    """Writes a picture of random greys, a row at a time."""
    with open(name, "wb") as file:
        file.write(b"P5 %d %d 255\n" % (width, height))
        for _ in range(height):
            file.write(os.urandom(width))


def peak_bytes(command, source, *arguments, exit_code=0, is_piped=False):
    """Runs the program, and returns the most memory that it held. What it prints is thrown away.

    The system never reports less than the script held, so a script mustn't hold a picture.
    """
    feeder = subprocess.Popen(["cat", source], stdout=subprocess.PIPE) if is_piped else None
    child = subprocess.Popen(
        [os.environ["PROGRAM"], command, "/dev/stdin" if is_piped else source, *arguments],
        env={"STET_CORES": "4"},
        stdin=feeder and feeder.stdout,
        stdout=subprocess.PIPE,
        stderr=subprocess.STDOUT,
    )
    while child.stdout.read(1 << 16):
        pass
    _, status, usage = os.wait4(child.pid, 0)
    if os.waitstatus_to_exitcode(status) != exit_code:
        sys.exit(f"{child.args[1:]} didn't exit with {exit_code}")
    if feeder:
        feeder.wait()
    return usage.ru_maxrss * (1 if sys.platform == "darwin" else 1024)


def peak_of_round_trip(source, twists, is_piped=False):
    """Locks a picture, and expects unlocking to give it back. Returns the higher of their peaks."""
    peak = max(
        peak_bytes("lock", source, "-o", "locked.pgm", twists, is_piped=is_piped),
        peak_bytes("unlock", "locked.pgm", "-o", "opened.pgm", twists, is_piped=is_piped),
    )
    filecmp.clear_cache()
    if not filecmp.cmp(source, "opened.pgm", shallow=False):
        sys.exit(f"{source} didn't come back from {twists}")
    return peak


def expect_within_limit(peak, width, height, case):
    limit = COPIES * width * height + OVERHEAD
    print(f"{width} by {height} {case}: {peak / 1e6:.1f} MB of {limit / 1e6:.1f}")
    if peak > limit:
        sys.exit(f"{width} by {height} {case} took too much memory")
