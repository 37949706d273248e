#!/usr/bin/env python3
"""Changes a file in drawn ways, at drawn steps of reading it. What's handed over has to be what one
version gives when it's left alone, or else one skip for the file, though never for just growing.

This calls src/mailboxes.py itself, since a change can't be timed so exactly from outside.
An argument sets the number of tries at each kind of change.
"""
import math
import os
import pathlib
import random
import sys
from types import SimpleNamespace

COUNT = int(sys.argv[1]) if len(sys.argv) > 1 else 40
CAPS = SimpleNamespace(message=16 << 20, header=64 << 10, text=1 << 20)

# This stands in for the module that a build makes from mailboxes.stet.
sys.modules["stet"] = SimpleNamespace(
    **dict.fromkeys(["Attachment", "Caps", "Entry", "Place", "Skip"], lambda *fields: fields),
    Mail=SimpleNamespace,
    Finding=SimpleNamespace(mail=lambda mail: mail.text, skipped=lambda skip: "skipped"),
    SkipReason=SimpleNamespace(not_mail="not mail", unreadable=str),
)
sys.dont_write_bytecode = True
sys.path.append(str(pathlib.Path(__file__).parent.parent / "src"))
from mailboxes import Reader
from mending import mail

MBOX = pathlib.Path("live/list")
SKIPPED = [(("list", 0), "skipped")]


def draw_texts(rng):
    return [(f"{rng.random()} " * 40 + "\n") * rng.choice([1, 9, 100]) for _ in range(rng.randint(1, 6))]


def stored(texts):
    return "".join(mail("From: Ann", text) for text in texts).encode()


def write(data, mode="wb"):
    with MBOX.open(mode) as file:
        file.write(data)


def replace(data):
    pathlib.Path("new").write_bytes(data)
    os.replace("new", MBOX)


def read(data, changes=(), moments=()):
    """Makes each change once Python has taken that many steps. Returns the entries, and the steps."""
    changes, moments, steps = list(changes), [*moments, math.inf], 0

    def step(*_):
        nonlocal steps
        steps += 1
        if steps >= moments[0]:
            moments.pop(0)
            changes.pop(0)()

    write(data)
    sys.setprofile(step)
    entries = list(iter(Reader.open("live", CAPS).next, None))
    sys.setprofile(None)
    return sorted(entries), steps


def read_changing(rng, data, changes, share=1):
    """The changes come within this share of the reading, and most come early, while it's being cut up."""
    steps = read(data)[1] * share
    return read(data, changes, sorted(steps * rng.random() ** 2 for _ in changes))[0]


def posts_arrive(rng):
    old, new = draw_texts(rng), draw_texts(rng)
    found = read_changing(rng, stored(old), [lambda text=text: write(stored([text]), "ab") for text in new])
    return len(found) >= len(old) and found == read(stored(old + new))[0][: len(found)]


def a_post_is_finished(rng):
    """It's half written when the reading starts, and may stop in its envelope."""
    old, new = draw_texts(rng), stored(draw_texts(rng)[:1])
    half = rng.randrange(rng.choice([60, len(new)]))
    found = read_changing(rng, stored(old) + new[:half], [lambda: write(new[half:], "ab")], share=0.5)
    whole = read(stored(old) + new)[0]
    return found in (whole, whole[:-1])


def it_is_cut(rng):
    old = stored(draw_texts(rng))
    size = rng.randrange(len(old))
    found = read_changing(rng, old, [lambda: os.truncate(MBOX, size)])
    return found in (read(old)[0], read(old[:size])[0], SKIPPED)


def it_is_rewritten(rng):
    """It may keep its size, or grow as if a post had arrived."""
    texts = draw_texts(rng)
    old, new = stored(texts), stored(rng.sample(texts, len(texts)) + rng.choice([[], draw_texts(rng)]))
    found = read_changing(rng, old, [lambda: write(new, "r+b")])
    return found in (read(old)[0], read(new)[0], SKIPPED)


def it_is_emptied_and_restored(rng):
    old = stored(draw_texts(rng))
    return read_changing(rng, old, [lambda: write(b""), lambda: write(old)]) in (read(old)[0], SKIPPED)


def it_is_replaced(rng):
    old, new = stored(draw_texts(rng)), stored(draw_texts(rng))
    return read_changing(rng, old, [lambda: replace(new)]) in (read(old)[0], read(new)[0], SKIPPED)


MBOX.parent.mkdir()
KINDS = [posts_arrive, a_post_is_finished, it_is_cut, it_is_rewritten, it_is_emptied_and_restored, it_is_replaced]
failed = {kind.__name__: [seed for seed in range(COUNT) if not kind(random.Random(seed))] for kind in KINDS}
assert not any(failed.values()), f"these seeds give no version of the file: {failed}"
