#!/usr/bin/env python3
# Runs README.md's examples in order. One that starts with $ has to print the lines below it, and
# any other has to succeed.
import os
import pathlib
import re
import subprocess
import sys

readme = (pathlib.Path(__file__).parent.parent / "README.md").read_text(encoding="utf-8")
os.symlink(os.environ["PROGRAM"], "ringsafe")

examples = re.findall(r"^    (\$ |(?=\./))(.*)\n((?:    [A-Z].*\n)*)", readme, re.MULTILINE)
if not examples:
    sys.exit("README.md has no examples")

for prompt, command, shown in examples:
    ran = subprocess.run(
        command, shell=True, text=True, stdout=subprocess.PIPE, stderr=subprocess.STDOUT
    )
    if ran.returncode != (1 if "still locked" in shown else 0):
        sys.exit(f"{command} exited with {ran.returncode}:\n{ran.stdout}")
    if prompt and ran.stdout.splitlines() != [line.strip() for line in shown.splitlines()]:
        sys.exit(f"{command} printed:\n{ran.stdout}")
