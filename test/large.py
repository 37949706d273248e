#!/usr/bin/env python3
"""Runs the built program on a long archive whose true threads are known, and on the extremes.

An argument sets the number of messages in the long archive.
"""
import base64
import random
import re
import sys
import textwrap
import time

sys.dont_write_bytecode = True
from mending import mail, mend

COUNT = int(sys.argv[1]) if len(sys.argv) > 1 else 20_000


def long_archive():
    """Every post is titled Help, and one reply in five has lost its reply headers."""
    rng = random.Random(1)
    words = [f"word{number}" for number in range(5000)]
    files, texts, expected = {}, [], {}
    for number in range(1, COUNT + 1):
        texts.append(textwrap.fill(" ".join(rng.choices(words, k=150))))
        sent = time.gmtime(1_078_000_000 + number * 3000)
        headers = f"Message-ID: <{number}@x>\nDate: {time.strftime('%d %b %Y %H:%M:%S', sent)}\n"
        text = texts[-1] + "\n\nYou get this because you subscribed to the list."
        if number > 50 and rng.random() < 0.7:
            parent, is_guess = number - rng.randint(1, 50), rng.random() < 0.2
            expected[number] = (parent, "GUESS" if is_guess else "recorded")
            headers += "Subject: Re: Help" + ("" if is_guess else f"\nIn-Reply-To: <{parent}@x>")
            text = textwrap.indent(textwrap.fill(texts[parent - 1][:500], 50), "> ") + "\n" + text
        else:
            headers += "Subject: Help"
        files.setdefault(time.strftime("%Y.mbox", sent), []).append(mail(headers, text))

    threads, _ = mend("long", files, 0)
    shown = re.findall(r"^ *#(\d+) .*\n(?:.*eply to #(\d+) \((\w+)\))?", threads, re.MULTILINE)
    assert sorted(int(number) for number, _, _ in shown) == list(range(1, COUNT + 1))
    assert {int(n): (int(parent), mark) for n, parent, mark in shown if parent} == expected


def extremes():
    ring = [mail(f"Message-ID: <{n}>\nReferences: <{(n + 1) % COUNT}>", "") for n in range(COUNT)]
    one_id = [mail("Message-ID: <same>", f"post {n}", time.asctime(time.gmtime(0))) for n in range(COUNT)]
    one_id += [mail("Subject: Re:\nIn-Reply-To: <same>", f"reply {n}") for n in range(COUNT)]
    attachment = "Subject: Big\nContent-Type: image/png"
    room = (16 << 20) - len(mail(attachment, ""))
    nested = "".join(f"Content-Type: multipart/mixed; boundary={n}x\n\n--{n}x\n" for n in range(2000))
    files = {
        "ring": ring,
        "one-id": one_id,
        "message-at-cap": [mail(attachment, "x" * room)],
        "message-over-cap": [mail(attachment, "x" * (room + 1))],
        "text-at-cap": [mail("Subject: Re: Big", ("> a b c\n" * (1 << 17))[:-1])],
        "text-over-cap": [mail("Subject: Big", "x" * (1 << 20))],
        "header-at-cap": [mail("References: " + "".join(f"<g{n:05}>" for n in range(8192)), "")],
        "header-over-cap": [mail("Subject: " + "x" * ((64 << 10) + 1), "")],
        "nested-at-cap": [mail("\n".join(nested.split("\n")[:300]), "Deep.")],
        "parameters-at-cap": [mail("Content-Type: " + ("text/plain" + "; a=b" * 200).ljust(8192, "b"), "")],
        "nested": [mail("Subject: Nested\n" + nested, "")],
    }
    threads, report = mend("extremes", files, 1)
    skipped = re.findall(r"^  ([a-z-]+), message 1: ", report, re.MULTILINE)
    assert skipped == ["header-over-cap", "message-over-cap", "nested", "text-over-cap"], skipped
    assert len(re.findall(r"^ *#\d+ ", threads, re.MULTILINE)) == 3 * COUNT + 5
    assert threads.count("| > a b c\n") == 1 << 17, "the longest text was cut short"
    assert threads.count("[MISSING") == 8192 and "Loops broken (1)" in report


def envelopes():
    """Copies with no Date take the earliest of any number of envelopes. An odd envelope may be long,
    so long as its headers begin within 64 KiB."""
    arrivals = [time.asctime(time.gmtime(1_078_135_200 + 60 * abs(n - COUNT // 8))) for n in range(COUNT // 4)]
    scraps = [" ", "9", " Mar 1 1:0", " 1 Mar 04", " 1:0 ("]
    files = {
        "copies": [mail("Message-ID: <a>", "", arrived) for arrived in arrivals],
        "versions": [mail("Message-ID: <b>", f"version {n}") for n in range(COUNT // 4)],
    }
    for at, scrap in enumerate(scraps):
        files[str(at)] = [mail("From: Ann", "", "Mon Feb 30 1:00" + scrap * (60_000 // len(scrap)))]
    threads, report = mend("envelopes", files, 0, timeout=60)
    assert threads.count(", 2004-03-01 10:00 UTC (on arrival)\n") == 1 + COUNT // 4
    assert threads.count(", date unknown\n") == len(scraps)
    assert f"Duplicates merged ({COUNT // 4 - 1:,})" in report


def encoded_forwards():
    """The caps are the same inside an encoded forward, and its depth counts from the top."""
    plain = "Content-Type: message/rfc822\n\n"
    quoted = "Content-Type: message/rfc822\nContent-Transfer-Encoding: quoted-printable\n\n"
    heading = "----- Forwarded message -----\nFrom: \nSubject: \n\n"
    room = (1 << 20) - len(heading)
    inside = {
        "nested-at-cap": (plain + quoted) * 49 + plain + "\nDeep.",
        "nested-over-cap": (plain + quoted) * 50 + "\nDeep.",
        "parameters-over-cap": "Content-Type: text/plain" + "; a=b" * 201 + "\n\n",
        "text-at-cap": "\n" + "x" * room,
        "text-over-cap": "\n" + "x" * (room + 1),
    }
    headers = "Content-Type: message/rfc822\nContent-Transfer-Encoding: base64"
    encoded = {name: base64.encodebytes(each.encode()).decode() for name, each in inside.items()}
    files = {name: [mail(headers, text)] for name, text in encoded.items()}
    threads, report = mend("forwards", files, 1)
    skipped = re.findall(r"^  ([a-z-]+), message 1: ", report, re.MULTILINE)
    assert skipped == ["nested-over-cap", "parameters-over-cap", "text-over-cap"], skipped
    assert "| Deep.\n" in threads and f"| {'x' * room}\n" in threads


def joined_files():
    """An mbox is searched a MiB at a time, so this puts a hidden envelope at each offset near one."""
    first, second = mail("From: Ann\nContent-Type: image/png", ""), mail("From: Bo", "Text.")
    files = {str(shift): [first.ljust((1 << 20) + shift, "x"), second] for shift in range(-6, 3)}
    threads, _ = mend("joined", files, 0)
    assert threads.count(" Ann, ") == threads.count(" Bo, ") == len(files)


def late_headers():
    """An envelope's first mail header, or the blank line above it, may be any distance below."""
    files = {}
    for shift in range(-70, -40):
        padding = "X-Padding: ".ljust((64 << 10) + shift, "x")
        real, pasted = mail(f"{padding}\nFrom: Bo", ""), mail(padding, "From: Cy")
        files[str(shift)] = [mail("From: Ann", ""), real, pasted]
    threads, _ = mend("late", files, 0)
    assert threads.count(" Bo, ") == threads.count("| From: Cy\n") == len(files)
    assert len(re.findall(r"^#\d+ ", threads, re.MULTILINE)) == 2 * len(files)


long_archive()
extremes()
envelopes()
encoded_forwards()
joined_files()
late_headers()
