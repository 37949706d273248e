#!/usr/bin/env python3
"""Runs the built program on an mbox that a list is still adding to.

An argument sets the number of messages that it starts with.
"""
import os
import pathlib
import re
import subprocess
import sys
import time

sys.dont_write_bytecode = True
from mending import mail

COUNT = int(sys.argv[1]) if len(sys.argv) > 1 else 5_000


def post(number):
    return mail(f"Message-ID: <{number}@x>", "Some words.\n" * (number % 200) + f"End {number}.\n")


mbox = pathlib.Path("live/list.mbox")
mbox.parent.mkdir()
mbox.write_text("".join(map(post, range(COUNT))))
with subprocess.Popen([os.environ["PROGRAM"], "live", "out"]) as run:
    for number in range(COUNT, COUNT + 1000):
        time.sleep(0.02)
        if run.poll() is not None:
            break
        with mbox.open("a") as file:
            file.write(post(number))
assert run.returncode == 0, run.returncode

threads = pathlib.Path("out/threads.txt").read_text()
ends = sorted(map(int, re.findall(r"^\| End (\d+)\.\n\n", threads, re.MULTILINE)))
assert len(ends) >= COUNT and ends == list(range(len(ends))), f"{len(ends)} posts are shown"
assert len(re.findall(r"^#\d+ ", threads, re.MULTILINE)) == len(ends)
