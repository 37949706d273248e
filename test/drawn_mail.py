"""Draws awkward messages, and packs them into files in awkward ways, for drawn.py.

Most lines of text are numbered, and each part knows what a reader should see of it. Nothing here
uses Python's email or mailbox modules, so that it can't share their habits with the program.
"""
import base64
import codecs
import gzip
import html
import itertools
import quopri
import re
import string
from dataclasses import dataclass, field
from datetime import datetime, timedelta

NUMBERS = itertools.count(1)
LINES = [
    "Plain words {}",
    "  indented, naïve {}",
    "> quoted {}",
    "From what I saw {}",
    "From the minutes {0} of Mon Mar 1 19:30 in the hall",
    "From the secretary {0}\nDate: Saturday {0}\nPlace: the apiary {0}",
    "From my inbox {0}:\nFrom: Bo {0}\nSubject: Swarm {0}",
    "From: someone {}",
    "Subject: not a header {}",
    "Note: a = b & c <d> {}",
    "--not-a-boundary-{}",
    "| #1 Reply to #2 (recorded) {}",
]
BROKEN_LINES = ["wrapped badly {}", ":-) {}", "<cut{}@x>", "{1} {0}\n\tand indented {0}", "so it is: {}"]
LONE_WORDS = "A Hi OK +1 Yes Anne bees HELP 2004 Hello Thanks McGregor Regards unsubscribe".split()
PASTED_ENVELOPE = "From pasted@example.org Tue Mar  2 09:00:00 2004"
PASTED_LOGS = [  # None has a mail header before the next blank line.
    "From log{0}@example.org Tue Mar  2 09:00:00 2004",
    "From log{0}@example.org Tue Mar  2 09:00:00 2004\n Subject: Honey {0}\n  Folder: trash {0}",
    "From log{0} Tue Mar  2 09:00 GMT 2004\nX-From: filter {0}\nand so on {0}",
    "From log{0} Tue Mar  2 09:00:00 2004\nFrom log{0} Tue Mar  2 09:01:00 2004\n\nDate: Saturday {0}",
]
DATED_ENVELOPES = [
    b"From ann@example.org Mon Mar  1 10:00:00 2004\n",
    b"From ann at example.org  Mon Mar  1 10:00:00 2004\n",
    b"From - Mon Mar 01 10:00 GMT 2004\n",
    b"From 1234@xxx Mon Mar 01 10:00:00 +0000 2004\n",
    b"From ann@example.org Mon Mar  1 10:00:00 2004\n>From relay Mon Mar  1 09:59:00 2004\n",
]
BARE_ENVELOPES = [b"From MAILER-DAEMON\n", b"From \n", b"From Ann Okafor, 1 March 2004\n"]
UNUSABLE_DATES = [b"Thu Jan  1 00:00:00 1970", b"Fri Jan 01 00:00 GMT 1965", b"Mon Feb 30 10:00:00 2004"]
UNUSABLE_ENVELOPES = [b"From - %s\n" % date for date in UNUSABLE_DATES]


@dataclass
class Part:
    headers: str
    body: bytes
    lines: list  # the text that should be shown, without its blank lines
    attachments: list = field(default_factory=list)
    blank_line: str = "\n"
    language: tuple = ("utf-8", "naïve")  # the charset that its mailer used, and a word in it

    def stored(self):
        return f"{self.headers}{self.blank_line}".encode() + self.body


def draw_text(rng, may_have_log=True):
    """Returns some lines, and the text that they make with blank lines among them."""
    paragraphs = [rng.choice(LINES).format(next(NUMBERS)) for _ in range(rng.randint(1, 5))]
    if may_have_log and rng.random() < 0.1:
        paragraphs.insert(rng.randint(1, len(paragraphs)), rng.choice(PASTED_LOGS).format(next(NUMBERS)))
    if rng.random() < 0.1:
        paragraphs.append(f"{PASTED_ENVELOPE}\nFrom: Pasted {next(NUMBERS)}")
    text = "".join(each + rng.choice(["\n\n", "\n\n\n"]) for each in paragraphs)
    return [line for line in text.split("\n") if line], text


def plain(rng):
    lines, text = draw_text(rng)
    charset = rng.choice(["utf-8", "iso-8859-1"])
    declared = rng.choice([charset, "us-ascii", "x-unknown"])
    headers = rng.choice(["", f"Content-Type: text/plain; charset={declared}\n"])
    return Part(headers, text.encode(charset), lines)


def draw_broken(rng, charset, words):
    """Returns what should be shown of a line or two that are no header, and their bytes."""
    text = rng.choice(BROKEN_LINES).format(next(NUMBERS), words)
    return text.replace("\t", "    ").split("\n"), f"{text}\n".encode(charset)


def unspaced(rng):
    """Text that has lost the blank line above it."""
    (first, broken), (lines, text) = draw_broken(rng, *Part.language), draw_text(rng)
    headers = rng.choice(["", "Content-Type: text/plain\n"])
    return Part(headers, broken + text.encode(), first + lines, blank_line="")


# What a mailer declared, what it really used, and something to say in it.
CHARSETS = [
    ("utf-8", "utf-8", "Пчёлы роятся"),
    ("iso-8859-1", "utf-8", "Ruche à vendre"),
    ("latin1", "cp1252", "It’s €5"),
    ("gb2312", "gbk", "蜜蜂 朱镕基"),
    ("x-sjis", "cp932", "みつばち①"),
    ("ks_c_5601-1987", "cp949", "꿀벌 똠"),
    ("iso-2022-jp", "iso2022_jp", "みつばち"),
    ("windows-874", "cp874", "ผึ้ง"),
]


def foreign(rng):
    """A list may have added its footer in Latin-1. This one fits no other charset here."""
    declared, used, words = rng.choice(CHARSETS)
    lines = [f"{words} {next(NUMBERS)}" for _ in range(rng.randint(1, 3))]
    footer = rng.choice([[], [f"Ruchers de L'Haÿ {next(NUMBERS)}"]])
    body = "\n".join([*lines, ""]).encode(used) + "\n".join([*footer, ""]).encode("latin-1")
    headers = f"Content-Type: text/plain; charset={declared}\n"
    return Part(headers, body, lines + footer, language=(used, words))


# What may turn up in the middle of a run of Japanese, and how it should be shown.
ODD_JAPANESE = [
    (b"-!", "①"),
    (b"yu", "﨑"),
    (b"\x1b(I1\x1b$B", "ｱ"),
    (b"\x1b$(D0!\x1b$B", "丂"),
    (b"\x1b(J\\\x1b$@", "¥"),
    (b" ", " "),
    (b"\n", "\n"),
    ("\x1b(Bé\x1b$B".encode(), "é"),
    (b"\x1b(B\nCaf\xc3\xa9 \xff\n\x1b$B", "\nCafé \ufffd\n"),
    (b")!", "\ufffd"),
    (b"\x1b(I~\x1b$B", "\ufffd"),
    (b"\x1b$(Z!!\x1b$B", "\ufffd"),
    (b"$\x1b(B\x1b$B", "\ufffd"),
    (b"\x1b(B\xe9\x1b$B", "\ufffd"),
    (b"\xff", "\ufffd"),
    (b"\xa4_", "\ufffd"),
    (b"$\xdf", "\ufffd"),
    (b"\x0e12\x0f", "ｱｲ"),
    (b"\x1b(J\x0e1\x0f\x1b$B", "ｱ"),
    (b"\x1b(B\n\x0e1~\x0f\n\x1b$B", "\nｱ\ufffd\n"),
    (b"\x1b(B\x1b[0m\x1b$B", "\ufffd[0m"),
    (b"\x1b(B\n\x1b[0mCaf\xc3\xa9\n\x1b$B", "\n\ufffd[0mCafé\n"),
    *((form % code, "\ufffd") for form in (b"%c", b"\x1b(B%c\x1b$B") for code in b"\x01\x0e\x0f\x1b"),
]
ODD_KOREAN = [(b"/!", "\ufffd"), (b"\x0f\x1b[0m\n\x0e", "\ufffd[0m\n")]
# These charsets use ASCII's bytes, so a text in one is valid UTF-8 too.
SEVEN_BIT = [
    ("iso-2022-jp", b"\x1b$B$_$D%b$P$A\x1b(B", "みつ{}ばち", ODD_JAPANESE),
    ("ISO-2022-JP-2", b"\x1b$B$_$D%b$P$A\x1b(B", "みつ{}ばち", ODD_JAPANESE),
    ("iso-2022-kr", b"\x0e2\\%b9z\x0f", "꿀{}벌", ODD_KOREAN),
    ("hz-gb-2312", b"~{C[%b7d~}", "蜜{}蜂", []),
    ("utf-7", b"na+AO8-%bve", "naï{}ve", []),
]


def seven_bit(rng):
    """An odd character or a footer costs nothing else."""
    declared, stored, shown, oddities = rng.choice(SEVEN_BIT)
    body, text = b"\x1b$)C" if declared == "iso-2022-kr" else b"", ""
    for number in itertools.islice(NUMBERS, rng.randint(1, 4)):
        odd, read = rng.choice([(b"", ""), *oddities])
        body, text = body + stored % odd + b" %d\n" % number, f"{text}{shown.format(read)} {number}\n"
    footer = rng.choice(["", f"Café list {next(NUMBERS)}\n"])
    body += footer.encode(rng.choice(["utf-8", "latin-1"]))
    return Part(f"Content-Type: text/plain; charset={declared}\n", body, (text + footer).splitlines())


def base64_by_lines(data):
    return b"".join(base64.encodebytes(line) for line in data.splitlines(keepends=True))


ENCODINGS = [
    ("base64", base64.encodebytes),
    ("BASE64 ", base64_by_lines),
    ("base64", bytes),  # An archiver decoded the text, and left the header.
    ("quoted-printable", quopri.encodestring),
    ("x-uuencode", lambda data: codecs.encode(data, "uu")),
]


def encoded(rng):
    """A list may have added its footer without encoding it."""
    (lines, text), (name, encode) = draw_text(rng), rng.choice(ENCODINGS)
    footer = rng.choice([[], [rng.choice("_=-") * 8, f"Bees list {next(NUMBERS)}"]])
    first, last = (rng.sample(LONE_WORDS, rng.randint(0, 2)) for _ in range(2))
    body = encode("\n".join([*first, text]).encode()) + "\n".join([*footer, "", *last, ""]).encode()
    return Part(f"Content-Transfer-Encoding: {name}\n", body, first + lines + footer + last)


BLOCKS = "address caption center dd div dl dt h1 h4 h6 li ol p pre section table title tr ul".split()
MARKUP = [
    "{}",
    "<b>{}</B>",
    "<i>{}<br/>",
    "{}<hr>",
    "<!-- a <b>comment</b> -->{}",
    '<a title="Ann <ann@x> > Bo"\n href=it\'s>{}</a>',
    "<![if !lists]><o:p>{}</o:p><![endif]>",
    "<?xml:namespace prefix = o /><SCRIPT>a<b</SCRIPT>{}",
]


def page(rng):
    lines, source = [" ".join(line.split()) for line in draw_text(rng)[0]], ""
    for at, line in enumerate(lines):
        text, tag = rng.choice(MARKUP).format(html.escape(line)), rng.choice(BLOCKS)
        source += f"<i>{text}" if at % 2 else f"<{tag}>{text}</{tag}>"

    last = rng.choice(["<ann@x>", "<http://x/y>", "1 < 2 > 0", "AT&T"]) + f" {next(NUMBERS)}"
    source += rng.choice(["<p>{}", "<p><![CDATA[{}]]>", "<style><p>{}"]).format(last)
    return Part("Content-Type: text/html\n", f"<style>p {{}}</style>{source}\n".encode(), [*lines, last])


def picture(rng):
    name = f"comb{next(NUMBERS)}.png"
    headers = f"Content-Type: image/png; name={name}\nContent-Transfer-Encoding: base64\n"
    return Part(headers, base64.encodebytes(rng.randbytes(rng.randint(1, 200))), [], [name])


def blank(rng):
    return Part("", b"\n" * rng.randint(0, 2), [])


def multipart(rng, kind, parts, lines):
    boundary = f"=_{next(NUMBERS)}_"
    body = b"".join(f"--{boundary}\n".encode() + part.stored() + b"\n" for part in parts)
    if rng.random() < 0.3:
        above, text = rng.choice([draw_text(rng), ([], "This is a multi-part message in MIME format.\n")])
        body, lines = text.encode() + body, above + lines
    if rng.random() < 0.8:  # Otherwise the message was cut short.
        # Below a version that isn't shown, a log can't be told from a message that lost its headers.
        below, footer = rng.choice([draw_text(rng, may_have_log=kind != "related"), ([], "")])
        body, lines = body + f"--{boundary}--\n{footer}".encode(), lines + below
    headers = f'Content-Type: multipart/{kind};\n boundary="{boundary}"\n'
    return Part(headers, body, lines, [name for part in parts for name in part.attachments])


def mixed(rng):
    parts = [draw_part(rng) for _ in range(rng.randint(1, 3))]
    return multipart(rng, "mixed", parts, [line for part in parts for line in part.lines])


def alternatives(rng):
    texts = [rng.choice([plain, encoded, blank])(rng) for _ in range(rng.randint(1, 2))]
    other = page(rng)
    if rng.random() < 0.5:
        other = multipart(rng, "related", [other, picture(rng)], other.lines)
    lines = [line for text in texts for line in text.lines] or other.lines
    texts.insert(rng.randint(0, len(texts)), other)
    return multipart(rng, "alternative", texts, lines)


def unopened(rng):
    """A multipart that has lost its first boundary, and is shown as it's stored."""
    (above, first), (below, second), boundary = draw_text(rng), draw_text(rng), f"b{next(NUMBERS)}"
    headers = f"Content-Type: multipart/mixed; boundary={boundary}\n"
    return Part(headers, f"{first}--{boundary}--\n{second}".encode(), [*above, f"--{boundary}--", *below])


def base64_with_crlf(data):
    return base64.encodebytes(data.replace(b"\n", b"\r\n"))


def maybe_encoded(rng, part):
    """Encoding a whole message changes nothing in what should be shown."""
    if rng.random() < 0.5:
        name, encode = rng.choice([*ENCODINGS, ("base64", base64_with_crlf)])
        part.headers += f"Content-Transfer-Encoding: {name}\n"
        part.body = encode(part.body)
    return part


def forwarded(rng):
    inner = draw_part(rng)
    heading = [f"From: Bo {next(NUMBERS)}", "Subject: Passed on"]
    is_broken = inner.blank_line and "Content-Type" in inner.headers and rng.random() < 0.3
    shown, broken = draw_broken(rng, *inner.language) if is_broken else ([], b"")
    body = "".join(f"{line}\n" for line in heading).encode() + broken + inner.stored()
    lines = ["----- Forwarded message -----", *heading, *shown, *inner.lines]
    return maybe_encoded(rng, Part("Content-Type: message/rfc822\n", body, lines, inner.attachments))


def notice(rng):
    """A bounce or a receipt, whose text looks like headers."""
    kind = rng.choice(["delivery-status", "disposition-notification", "partial"])
    lines = [f"Status: {next(NUMBERS)}", f"Action: failed {next(NUMBERS)}", f"Sorry {next(NUMBERS)}"]
    body = "{}\n\n{}\n{}\n".format(*lines).encode()
    return maybe_encoded(rng, Part(f"Content-Type: message/{kind}\n", body, lines))


SHAPES = [plain, plain, unspaced, foreign, seven_bit, encoded, page, picture, blank]
SHAPES += [mixed, alternatives, unopened, forwarded, notice]


def draw_part(rng):
    return rng.choice(SHAPES)(rng)


DATE_FORMS = [
    "%a, %d %b %Y %H:%M:%S {}",
    "%d %b %y %H:%M {}",
    "%d-%b-%Y %H:%M:%S {}",
    "%A, %B %d, %Y %I:%M %p {}",
    "%a, %d %b %Y %I:%M:%S%p {}",
    "%a %b %d %H:%M:%S {} %Y",
    "%a %b %d %H:%M:%S %Y {}",
]
ZONES = {
    0: ["", "GMT", "UT", "-0000"],
    1: ["+0100", "+0100 (CET)", "+0100(BST)", "CET", "GMT+1"],
    2: ["CEST", "MET DST", "+0200 (MET DST)", "+200"],
    5.5: ["+0530", "+05:30", "GMT+5:30"],
    9: ["JST", "+9", "UTC+0900"],
    -5: ["-0500", "-05", "EST", "(EST)", "GMT -0500"],
}


def draw_date(rng):
    """Returns a date as some mailer wrote it, and as it should be shown."""
    if rng.random() < 0.1:
        return f"{rng.randint(30, 31)} Feb 2004 10:00:00 +0100", "date unknown"
    sent, hours = datetime(2004, 2, rng.randint(1, 29), rng.randrange(24)), rng.choice(list(ZONES))
    written = (sent + timedelta(hours=hours)).strftime(rng.choice(DATE_FORMS))
    return written.format(rng.choice(ZONES[hours])), f"{sent:%Y-%m-%d %H:%M} UTC"


def draw_envelope(rng, arrived):
    hours, zone = rng.choice([(0, ""), (0, " GMT"), (2, " MET DST"), (5.5, " +0530"), (-5, " EST")])
    form = rng.choice(["%a %b %d %H:%M:%S{} %Y", "%a %b %e %H:%M %Y{}", "%a %b %e %H:%M:%S{} %Y remote from x"])
    sender = rng.choice(["ann@example.org", "ann at example.org ", "-"])
    return f"From {sender} {(arrived + timedelta(hours=hours)).strftime(form).format(zone)}\n".encode()


@dataclass
class Mail:
    name: str  # its sender, and the start of its ID
    date: str  # as it should be shown
    part: Part
    stored: bytes
    is_over_cap: bool
    arrived: datetime | None  # If its envelope dates it, it has that however it's packed.


def draw_mail(rng, number):
    name, part = f"m{number}", draw_part(rng)
    written, date = draw_date(rng)
    is_over_cap = rng.random() < 0.02
    between = rng.choice(["", "", "\n <m{0}:1@x>", "\n <m{0}.1@x> <m{0}.2@x><m{0}.3@x> "]).format(number)
    headers = [
        f"From: {name}",
        f"Message-ID: <{name}@x>",
        "Subject: " + rng.choice(["Help", "Re: Help", "Re:\n\t[Bees] Help"]) + " x" * 40_000 * is_over_cap,
        f"Date: {written}",
        f"References: <m{rng.randint(0, number + 9)}@x>{between}\n <m{rng.randint(0, number + 9)}@x>",
        "X-Mailbox-Line: From ann@example.org Mon Mar  1 10:00:00 2004",
        f"Organization: {rng.choice(string.punctuation + 'x')}{rng.choice(LINES).splitlines()[0]}",
    ]
    headers = headers[:2] + [each for each in headers[2:] if is_over_cap or rng.random() < 0.7]
    if not is_over_cap:  # The report can only name a skipped message whose ID comes early.
        rng.shuffle(headers)
    lines = [f"{each}\n".encode() for each in headers]
    id_at = headers.index(f"Message-ID: <{name}@x>")
    if part.blank_line and id_at > 0 and rng.random() < 0.3:
        shown, broken = draw_broken(rng, *part.language)
        lines.insert(rng.randint(1, id_at), broken)
        part.lines = shown + part.lines
    stored = b"".join(lines) + part.stored()
    if continued := re.search(rb"\n <m\d+@x>\n(<cut\d+@x>)\n", stored):  # It's straight below References.
        part.lines.remove(continued[1].decode())
        if not part.blank_line:  # Nothing else shows where the text starts, and it may look like a header.
            stored = stored.replace(continued[0], continued[0] + b"\n")
    if rng.random() < 0.1:  # The next message has lost all its headers.
        lost = [PASTED_LOGS[0].format(next(NUMBERS)), f"Lost its headers {next(NUMBERS)}"]
        stored += "\n{}\n\n{}\n".format(*lost).encode()
        part.lines = part.lines + lost
    date, arrived = date if f"Date: {written}" in headers else "date unknown", None
    if date == "date unknown" and rng.random() < 0.5:
        arrived = datetime(2004, 2, rng.randint(1, 29), rng.randrange(24))
        date = f"{arrived:%Y-%m-%d %H:%M} UTC (on arrival)"
    return Mail(name, date, part, stored, is_over_cap, arrived)


def in_mbox(rng, mail, bare_envelopes=BARE_ENVELOPES):
    """Many archivers escaped no "From " lines. An envelope with mail headers below it has to be
    escaped, or nothing could tell it from a message."""
    escaped = rng.choice([b"From ", PASTED_ENVELOPE.encode()])
    stored = mail.stored.replace(b"\n" + escaped, b"\n>" + escaped)
    dated = UNUSABLE_ENVELOPES + (DATED_ENVELOPES if mail.date != "date unknown" else [])
    envelope = draw_envelope(rng, mail.arrived) if mail.arrived else rng.choice(dated + bare_envelopes)
    return envelope + stored + b"\n" * rng.randint(0, 2)


def as_saved(rng, data):
    """Returns a file's bytes as one system or another would have saved them."""
    data = re.sub(rb"\n (?=<m\d)", lambda _: rng.choice([b"\n", b"\n ", b"\n\t"]), data)  # in References
    if rng.random() < 0.3:
        data = data.rstrip(b"\n")
        if data[-1:].isdigit():  # It ends in a line of text, which may have had a space after it.
            data += rng.choice([b"", b" ", b"\t"])
    return rng.choice([b"", b"", codecs.BOM_UTF8]) + data.replace(b"\n", rng.choice([b"\n", b"\r\n", b"\r"]))


def draw_file(rng, waiting):
    """Takes some of the waiting mail. Returns a name, its bytes, that mail and whether it has junk."""
    kind = rng.choice(["mbox", "mbox", "joined", "headless", "preamble", "alone", "junk"])
    name = f"{rng.choice(['', 'a/', 'b/c/'])}{rng.randrange(10**9)}"
    if kind == "junk":
        return name, rng.choice([b"", b"Just notes.\n", gzip.compress(b"From a\n")]), [], True
    if kind == "alone":
        mail = waiting.pop()
        name = rng.choice(["{}.eml", "{}.EML", "{}/cur/1.host:2,S", "{}/new/1"]).format(name)
        return name, as_saved(rng, in_mbox(rng, mail) if mail.arrived else mail.stored), [mail], False

    mails = [waiting.pop() for _ in range(min(rng.randint(1, 12), len(waiting)))]
    if kind == "joined":  # Someone put several files together, with nothing between them.
        files = [as_saved(rng, in_mbox(rng, mail, bare_envelopes=[])) for mail in mails]
        return name, b"".join(files), mails, False

    data = b"".join(in_mbox(rng, mail) for mail in mails)
    if kind == "headless" and not mails[0].arrived:
        data = re.sub(rb"\A(>?From .*\n)+", b"", data)
    elif kind == "preamble":
        data = rng.choice([b"The list's archive\n", b"From the list's archive\n\n"]) + data
    return name, as_saved(rng, data), mails, kind == "preamble"
