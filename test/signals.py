#!/usr/bin/env python3
# Stops the built program, and checks that it ends promptly by that signal and leaves nothing
# unfinished.
import contextlib
import os
import signal
import subprocess
import sys
import time

from helpers import write_zeros

PATIENCE = 60
PROMPTLY = 3
SIGNALS = [signal.SIGINT, signal.SIGTERM, signal.SIGHUP]
OLD = b"P5 1 1 255 x"

# A script that's run in the background ignores Ctrl-C, and so would the program.
for sign in SIGNALS:
    signal.signal(sign, signal.SIG_DFL)


def start(*arguments, **streams):
    return subprocess.Popen([os.environ["PROGRAM"], *arguments], **streams)


def hidden_files():
    return [name for name in os.listdir() if name.endswith("~")]


def wait_for_save(child):
    deadline = time.monotonic() + PATIENCE
    while not hidden_files():
        if child.poll() is not None or time.monotonic() > deadline:
            child.kill()
            sys.exit(f"{child.args[1:]} wasn't seen saving")
        time.sleep(0.001)


def stop(child, sign):
    case = f"{child.args[1:]} after {sign.name}"
    child.send_signal(sign)
    try:
        child.wait(PROMPTLY)
    except subprocess.TimeoutExpired:
        child.kill()
        sys.exit(f"{case} didn't end promptly")
    if child.returncode != -sign:
        sys.exit(f"{case} ended with {child.returncode}")
    if hidden_files():
        sys.exit(f"{case} left {hidden_files()}")


def stop_while_saving(sign, *arguments):
    with open("out.pgm", "wb") as file:
        file.write(OLD)
    child = start(*arguments, "-o", "out.pgm", stderr=subprocess.PIPE)
    wait_for_save(child)
    stop(child, sign)
    with open("out.pgm", "rb") as file:
        if file.read(100) != OLD or child.stderr.read():
            sys.exit(f"{arguments} carried on after {sign.name}")


def stop_soon(sign, *arguments, **streams):
    child = start(*arguments, **streams)
    time.sleep(0.3)
    stop(child, sign)


def full_pipe():
    """Returns the end to write to. Nothing reads the other."""
    _, end = os.pipe()
    os.set_blocking(end, False)
    with contextlib.suppress(BlockingIOError):
        while True:
            os.write(end, bytes(4096))
    os.set_blocking(end, True)
    return end


write_zeros("large.pgm", b"P5 20000 20000 255\n", 20_000 * 20_000)
write_zeros("small.pgm", b"P5 #ringsafe seal 00000000\n2000 2000 255\n", 2000 * 2000)
os.mkfifo("pipe")

for sign in SIGNALS:
    stop_while_saving(sign, "portrait", "--size", "50000")
    stop_while_saving(sign, "seal", "large.pgm")
    stop_while_saving(sign, "lock", "large.pgm", "L+30")
    stop_while_saving(sign, "unlock", "large.pgm", "L+30")

    # A wrong guess reads OUT while its own file is still hidden.
    write_zeros("endless.pgm", b"P5 #", 50_000_000_000)
    guess = start("unlock", "small.pgm", "-o", "endless.pgm", "L+30")
    wait_for_save(guess)
    time.sleep(0.3)
    stop(guess, sign)
    os.remove("endless.pgm")

    # These are twisting, or waiting for a pipe.
    stop_soon(sign, "lock", "small.pgm", "-o", "out.pgm", "L+90 " * 20_000)
    stop_soon(sign, "lock", "/dev/stdin", "-o", "out.pgm", "L+30", stdin=subprocess.PIPE)
    stop_soon(sign, "check", "pipe")
    stop_soon(sign, "seal", "small.pgm", "--afresh", "-o", "pipe")
    stop_soon(sign, "portrait", "-o", "/dev/stdout", stdout=full_pipe())
    stop_soon(sign, "show", "small.pgm", stdout=full_pipe())
    stop_soon(sign, "lock", "small.pgm", "-o", "out.pgm", "L+30", stderr=full_pipe())
    stop_soon(sign, "unlock", "small.pgm", "-o", "out.pgm", "L+30", stderr=full_pipe())

# A signal that was ignored from the start still is, as under nohup.
for sign in SIGNALS:
    signal.signal(sign, signal.SIG_IGN)
child = start("seal", "large.pgm", "-o", "out.pgm")
wait_for_save(child)
for sign in SIGNALS:
    child.send_signal(sign)
if child.wait(PATIENCE) != 0:
    sys.exit("a signal that was being ignored stopped a save")
