#!/usr/bin/env python3
"""Runs the built program on drawn archives. Each message, and each line of its text, has to come
out once, or the message has to be listed in report.txt.

An argument sets the number of archives.
"""
import collections
import os
import pathlib
import random
import re
import shutil
import subprocess
import sys

sys.dont_write_bytecode = True
from drawn_mail import draw_file, draw_mail

COUNT = int(sys.argv[1]) if len(sys.argv) > 1 else 6


def pack(rng, mails):
    """Writes the archives, and returns what's at each place: a message, or None for junk."""
    shutil.rmtree("archives", ignore_errors=True)
    waiting, places = rng.sample(mails, len(mails)), {}
    while waiting:
        name, data, packed, has_junk = draw_file(rng, waiting)
        path = pathlib.Path("archives", name)
        path.parent.mkdir(parents=True, exist_ok=True)
        path.write_bytes(data)
        places.update({f"{name}, message {at}": mail for at, mail in enumerate(packed, 1)})
        if has_junk:
            places[name] = None
    return places


def shown_in(threads):
    """Returns each message's label, with its sender, its date, its lines and its attachments."""
    shown = {}
    for block in threads.split("\n\n"):
        heading = re.match(r" *(#\d+) (.*), ([^,\n]*)$", block, re.MULTILINE)
        if heading:
            assert heading[1] not in shown, f"{heading[1]} is shown twice"
            lines = re.findall(r"^ *\| (.*)", block, re.MULTILINE)
            names = re.findall(r"^ *Attachment, not shown: (.*) \(", block, re.MULTILINE)
            shown[heading[1]] = (heading[2], heading[3], lines, names)
    return shown


def listed(report, title, pattern):
    section = next(each for each in report.split("\n\n") if each.startswith(title))
    return [re.fullmatch(f"  {pattern}", line).groups() for line in section.splitlines()[1:]]


def check(places):
    """Runs the program, checks that it accounts for every place, and returns the threads."""
    code = subprocess.run([os.environ["PROGRAM"], "archives", "out"], stdout=subprocess.DEVNULL).returncode
    refused = {place: mail for place, mail in places.items() if not mail or mail.is_over_cap}
    assert code == (1 if refused else 0), code

    threads, report = (pathlib.Path(f"out/{name}.txt").read_text() for name in ("threads", "report"))
    shown = shown_in(threads)
    sources = [(place, label) for label, place in listed(report, "Where", r"(#\d+) .*? is (.*)")]
    copies = listed(report, "Duplicates", r"(.*) is a copy of (#\d+)")
    skips = listed(report, "Skipped", r"(.*?)(?: <(.*)@x>)?: (?:it|a header).*")

    named = collections.Counter(place for place, _ in sources + copies + skips)
    wrong = {place: named[place] for place in {*named, *places} if named[place] != (place in places)}
    assert not wrong, f"the report names these places this many times: {wrong}"
    assert dict(skips) == {place: mail and mail.name for place, mail in refused.items()}, skips

    for place, label in sources + copies:
        mail = places[place]
        expected = (mail.name, mail.date, mail.part.lines, mail.part.attachments)
        assert shown[label] == expected, f"{place}\n   shown {shown[label]}\nexpected {expected}"

    arrivals = {label: date for label, (_, date, *_) in shown.items() if date.endswith("(on arrival)")}
    assert dict(listed(report, "Dates taken from envelopes", r"(#\d+) is dated (.*)")) == arrivals

    senders = sorted(sender for sender, *_ in shown.values())
    assert senders == sorted({mail.name for place, mail in places.items() if place not in refused})
    return threads


for seed in range(COUNT):
    print(f"archive {seed}", flush=True)
    rng = random.Random(seed)
    mails = [draw_mail(rng, number) for number in range(500)]
    mails += rng.choices(mails, k=50)
    assert check(pack(rng, mails)) == check(pack(rng, mails)), "repacking changed the threads"
