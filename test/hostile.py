#!/usr/bin/env python3
"""Runs the built program on mail that's built to be slow."""
import re
import sys

sys.dont_write_bytecode = True
from mending import mail, mend


def false_envelopes():
    """This takes a second or two, and minutes if each "From " costs a look at all that follows."""
    words = mail("From: Ann", "xFrom " * 170_000)
    headers = mail("From: Bo\n" + "X:From a Mon Mar  1 10:00:00 2004\n" * 50_000 + "Subject: Hi", "")
    log = mail("From: Cy", "From a Mon Mar  1 10:00:00 2004\n" * 30_000)
    threads, _ = mend("false", {"words": [words], "headers": [headers], "log": [log]}, 0, timeout=60)
    assert len(re.findall(r"^#\d+ ", threads, re.MULTILINE)) == 3


def slow_messages():
    """Each of these keeps Python's email module busy for minutes, if it's given the chance."""
    nested = "".join(f"Content-Type: multipart/mixed; boundary={n}x\n\n--{n}x\n" for n in range(300))
    files = {
        "charset": [mail("Content-Type: text/plain; charset=punycode", "a-" + "9" * 800_000)],
        "nested": [mail(nested, "\n" * 4_000_000)],
        "parameters": [mail('Content-Type: text/plain; a="' + ";" * 600_000, "")],
        "unspaced": [mail(nested.replace("\n\n", "\n:\n") + "x\n" * 500_000, "")],
        "words": [mail("Subject: " + "=?utf-8?q?a?= " * 1_000_000, "")],
    }
    _, report = mend("slow", files, 1, timeout=60)
    skipped = re.findall(r"^  (\w+), message 1: ", report, re.MULTILINE)
    assert skipped == ["nested", "parameters", "unspaced", "words"], skipped


def repeated_syntax():
    """Fills each header and each kind of text with each scrap of syntax. Work that grows with the
    square of any of them takes minutes."""
    names = ["From", "Subject", "Date", "In-Reply-To", "Content-Type", "Content-Disposition"]
    in_headers = ["<", "9", "1:0 (", '"a;', ";a*=", "Re: [", "=?a?q?"]
    kinds = ["Content-Type: text/html", "Content-Type: multipart/mixed; boundary=b"]
    kinds += [f"Content-Transfer-Encoding: {name}" for name in ("base64", "quoted-printable", "x-uue")]
    kinds += [f"Content-Type: text/plain; charset={name}" for name in ("utf-7", "idna", "punycode")]
    in_text = ["9", "=", "<a ", "</", "<!--", "<style>", '<a b="', "&#", "--b ", "xn--9"]
    in_text += ["<s>a</s>", "<sup><s> </s>"]

    filled = [(f'{name}: a;"{scrap * (60_000 // len(scrap))}', "") for name in names for scrap in in_headers]
    filled += [(kind, scrap * (1_000_000 // len(scrap))) for kind in kinds for scrap in in_text]
    mails = [mail(f"Received: by x\n{header}", text) for header, text in filled]
    _, report = mend("syntax", {"list": mails}, 1, timeout=60)
    assert report.count("list, message ") == len(mails)


def odd_japanese():
    """Each of these is read a character at a time."""
    scraps = ["-!", "$3\n", "\x7f$", "\x1b", "\x1b$B-", "\x1b(I1\n"]
    texts = [f"\x1b$B\x7f{scrap * 200_000}" for scrap in scraps]
    mails = [mail("From: Ann\nContent-Type: text/plain; charset=iso-2022-jp", text) for text in texts]
    threads, _ = mend("japanese", {"list": mails}, 0, timeout=60)
    assert threads.count("①") == threads.count("ｱ") == 200_000


def many_dividers():
    """This takes minutes if each divider costs a look at all that follows."""
    scraps = ["--original message\n", "From:\nSent:\n", "a wrote on 1:\nTo:\nb\n", "____\nFrom:\n"]
    scraps += [re.sub("(?m)^(?=.)", ">", scrap) for scrap in scraps]
    mails = [mail("Subject: Re:", scrap * (1_000_000 // len(scrap))) for scrap in scraps]
    _, report = mend("dividers", {"list": mails}, 0, timeout=60)
    assert f"Likely replies left unlinked ({len(mails)})" in report


many_dividers()
odd_japanese()
false_envelopes()
repeated_syntax()
slow_messages()
