#!/usr/bin/env python3
# Stops the built program, and checks that it ends promptly by that signal and leaves nothing
# unfinished.
import os
import signal
import subprocess
import sys
import time

PATIENCE = 60
PROMPTLY = 3
OLD = b"P5 1 1 255 x"

# A script that's run in the background ignores Ctrl-C, and so would the program.
signal.signal(signal.SIGINT, signal.SIG_DFL)


def start(*arguments, **streams):
    return subprocess.Popen([os.environ["PROGRAM"], *arguments], **streams)


def hidden_files():
    return [name for name in os.listdir() if name.endswith("~")]


def wait_for_save(child):
    deadline = time.monotonic() + PATIENCE
    while not hidden_files():
        if child.poll() is not None or time.monotonic() > deadline:
            child.kill()
            sys.exit(f"{child.args[1:]} wasn't seen saving")
        time.sleep(0.001)


def stop(child, sign):
    case = f"{child.args[1:]} after {sign.name}"
    child.send_signal(sign)
    try:
        child.wait(PROMPTLY)
    except subprocess.TimeoutExpired:
        child.kill()
        sys.exit(f"{case} didn't end promptly")
    if child.returncode != -sign:
        sys.exit(f"{case} ended with {child.returncode}")
    if hidden_files():
        sys.exit(f"{case} left {hidden_files()}")


def stop_while_saving(sign, *arguments):
    with open("out.pgm", "wb") as file:
        file.write(OLD)
    child = start(*arguments, "-o", "out.pgm", stderr=subprocess.PIPE)
    wait_for_save(child)
    stop(child, sign)
    with open("out.pgm", "rb") as file:
        if file.read(100) != OLD or child.stderr.read():
            sys.exit(f"{arguments} carried on after {sign.name}")


stop_while_saving(signal.SIGINT, "portrait", "--size", "50000")
