#!/usr/bin/env python3
"""Runs the built program with --site, and reads the pages back with Python's own HTML parser. They
have to say what threads.txt says, once a pattern of this script's own has hidden its addresses, by
rule 9 in NOTES.md.

An argument sets the number of messages in the large archives.
"""
import collections
import functools
import html.parser
import os
import pathlib
import random
import re
import subprocess
import sys
import time

sys.dont_write_bytecode = True
from drawn_mail import draw_file, draw_mail
from mending import mail

COUNT = int(sys.argv[1]) if len(sys.argv) > 1 else 5_000
RUN = r"(?:[^\W_]|-)"
MARKED_DOMAIN = re.compile(rf"(@|%40| at )((?:{RUN}++\.)+[^\W\d_]{RUN}*)", re.IGNORECASE)
NOT_NAME = re.compile("[^a-z0-9]")  # The senders here all have short, plain names.
TAGS = "html meta title style nav main h1 h2 ul li span article div blockquote p a bdi strong".split()


@functools.cache
def hide(text, senders):
    """Returns the text as it should be shown, and the number of domains that were hidden."""
    shown, done = [], 0
    for found in MARKED_DOMAIN.finditer(text):
        if found[1] not in ("@", "%40"):
            name = NOT_NAME.split(text[max(found.start() - 9, 0) : found.start()].lower())[-1]
            if f"{name}@{found[2].lower()}" not in senders:
                continue
        shown.append(text[done : found.start(2)])
        done = found.end()
    return "…".join([*shown, text[done:]]), len(shown)


class Page(html.parser.HTMLParser):
    """Has a page's title, and each article's or list item's indent and lines."""

    def __init__(self, path):
        super().__init__()
        self.open, self.title, self.items, self.links = [], "", [], []
        self.feed(path.read_text())
        assert not self.open, f"{path} leaves {self.open} open"

    def handle_starttag(self, tag, attributes):
        assert tag in TAGS, tag
        if tag in ("article", "li"):
            self.items.append((self.open.count("div"), []))
        if tag == "a" and "main" in self.open:
            self.links.append(dict(attributes)["href"].removeprefix("./"))
        if tag != "meta":
            self.open.append(tag)

    def handle_endtag(self, tag):
        if tag in ("h2", "p"):
            self.handle_data("\n")
        assert self.open.pop() == tag

    def handle_data(self, data):
        if self.open[-1:] == ["article"] and data.isspace():  # A browser shows nothing between blocks.
            return
        if "h1" in self.open:
            self.title += data
        elif "article" in self.open or "li" in self.open:
            self.items[-1][1].append(data)

    def rows(self):
        return [(indent, "".join(pieces).strip("\n").split("\n")) for indent, pieces in self.items]


def expected_threads(threads, senders):
    """Returns each thread's title and rows as its page should have them, and the count to print."""
    expected, count = [], 0
    for thread in re.split(r"(?m)^={78}\n", threads)[1:]:
        title, *blocks = thread.removesuffix("\n\n").split("\n\n")
        rows = []
        for block in blocks:
            indent = len(block) - len(block.lstrip(" "))
            heading, *rest = [line[indent:] for line in block.split("\n")]
            if heading.startswith("G"):
                lines = [re.sub(" <.*>", "", re.sub("with the ID <.*>", "that share an ID", heading))]
            else:
                sender, _, date = heading.rpartition(", ")
                lines = [sender, f"{date} · Lasting link"]
            lines += [line[2:] if line.startswith("|") else line for line in rest]
            count += sum(hide(line[2:], senders)[1] for line in rest if line.startswith("|"))
            rows.append((indent // 4, [hide(line, senders)[0] for line in lines]))
        expected.append((hide(title, senders)[0], rows))
    return expected, count


def listing(title, rows):
    """Returns a thread's date, and the lines that its year's page should have for it."""
    messages = [lines for _, lines in rows if lines[0].startswith("#")]
    date = min(lines[1].removesuffix(" · Lasting link") for lines in messages)
    count = f"{len(messages):,} message{'s' * (len(messages) > 1)}"
    return date, [title, f"{messages[0][0].partition(' ')[2]} · {date} · {count}"]


def check(name, files, senders=()):
    """Every run has the same OUT, so each also has to clear away the one before."""
    for file, data in files.items():
        path = pathlib.Path(name, file)
        path.parent.mkdir(parents=True, exist_ok=True)
        path.write_bytes(data)
    started = time.monotonic()
    ran = subprocess.run([os.environ["PROGRAM"], name, "out", "--site"], capture_output=True, text=True)
    print(f"{name}: {time.monotonic() - started:.1f} s")
    assert ran.returncode == (0 if ", 0 skipped." in ran.stdout else 1) and not ran.stderr, ran

    site = pathlib.Path("out/site")
    expected, count = expected_threads(pathlib.Path("out/threads.txt").read_text(), frozenset(senders))
    years = collections.defaultdict(list)
    for thread in sorted(expected, key=lambda thread: listing(*thread)[0].removesuffix(" (on arrival)")):
        date = listing(*thread)[0]
        years["Undated" if date == "date unknown" else date[:4]].append(thread)

    index = Page(site / "index.html")
    counts = [f"{year} {len(each):,} thread{'s' * (len(each) > 1)}" for year, each in years.items()]
    assert [lines[0] for _, lines in index.rows()] == counts
    reached = ["index.html", *index.links]
    for link, threads in zip(index.links, years.values(), strict=True):
        year = Page(site / link)
        assert [lines for _, lines in year.rows()] == [listing(*thread)[1] for thread in threads]
        reached += year.links
        for thread_link, thread in zip(year.links, threads, strict=True):
            page = Page(site / thread_link)
            assert (page.title, page.rows()) == thread, f"{thread_link} differs from threads.txt"

    assert sorted(reached) == sorted(os.listdir(site))
    assert f"\nWrote {len(reached):,} pages, and hid {count:,} addresses in the text.\n" in ran.stdout
    assert (site / "index.html").stat().st_mode == os.stat("out/threads.txt").st_mode


def drawn():
    rng, files = random.Random(1), {}
    waiting = [draw_mail(rng, number) for number in range(500)]
    while waiting:
        name, files[name], *_ = draw_file(rng, waiting)
    check("drawn", files)


def long_archive():
    """Its dates are in no order, and its texts are made of the scraps that addresses are."""
    rng, mails = random.Random(1), []
    scraps = ["@", "%40", " at ", " AT ", "u1 at ", "U2", "x.org", ".рф", "é", "1", ".", "-", " ", "\n>", "<b>&"]
    for number in range(COUNT):
        sent = time.strftime("%d %b %Y %H:%M", time.gmtime(rng.randrange(20_000_000) * 60))
        headers = f"From: u{number % 99} at x.org (U)\nMessage-ID: <{number}@x.org>\nDate: {sent}\n"
        headers += f"Subject: {''.join(rng.choices(scraps[:-2], k=8))}"
        if rng.random() < 0.7:
            headers += f"\nIn-Reply-To: <{number - rng.randint(1, 50)}@x.org>"
        mails.append(mail(headers, "".join(rng.choices(scraps, k=150))))
    check("long", {"list": "".join(mails).encode()}, {f"u{number}@x.org" for number in range(99)})


def extremes():
    """Work that grows with the square of any of these takes minutes."""
    chain = [mail(f"Message-ID: <{n}>\nReferences: <{n - 1}>", "") for n in range(COUNT)]
    scraps = ["@", "@a.b", "@1.", "%40", " at ", "u at x.org ", "<", "> a\nb\n", "--original message\n>\n"]
    scraps.append("From:\nSent:\n")
    texts = [scrap * (((1 << 20) - 1) // len(scrap)) for scrap in scraps]
    texts += ["@" + "1." * 500_000, "u." * 500_000 + "u at x.org"]
    files = {
        "chain": "".join(chain),
        "alike": mail("Subject: Help\nReferences: <lost>", "Anyone?") * COUNT,
        "texts": "".join(mail("From: u@x.org", text) for text in texts),
        "sender": mail("From: " + "u." * 32_000 + "u@x.org\nSubject: " + "@a.b" * 16_384, ""),
    }
    check("extremes", {name: text.encode() for name, text in files.items()}, {"u@x.org"})


drawn()
long_archive()
extremes()
