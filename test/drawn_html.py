#!/usr/bin/env python3
"""Draws posts as HTML and as plain text at once, and runs the built program on the HTML. It has to
show the plain text, even its blank lines."""
import random
import re
import sys

sys.dont_write_bytecode = True
from mending import mail, mend

SHOWN = {"sup": "^{}", "sub": "_{}", "b": "{}", "span": "{}", "strong": "{}"}
STRUCK = dict.fromkeys(["s", "strike", "del"], "[struck: {}]")
UNSEEN = ["", "", "<!-->", "<!--->", "<!---->", "<!-- <s> -->", "<s></s>", "<sup></sup>", "<i></i>"]
SPACES = [
    ("{}", ""),
    (" {}\n", " "),
    ("<br>{}", "\n"),
    ("<br></br>{}", "\n"),
    ("<br>{}<p>", "\n"),
    ("<br>{}<br>", "\n\n"),
    ("<BR/>\n{} <br clear=all>", "\n\n"),
    ("<br><br>{}<br>", "\n\n\n"),
]


def draw_words(rng, tags):
    source, text = draw_word(rng, tags)
    for _ in range(rng.randint(0, 3)):
        (space, shown), (more_source, more_text) = rng.choice(SPACES), draw_word(rng, tags)
        source += space.format(rng.choice(UNSEEN)) + more_source
        text += shown + more_text
    return source, text


def draw_word(rng, tags):
    if rng.random() < 0.65:
        word = str(rng.randrange(100))
        return rng.choice(UNSEEN) + word, word

    tag = rng.choice(list(tags))
    inner = {each: form for each, form in tags.items() if each != tag}
    if tag in STRUCK:  # What's struck twice is marked once.
        inner |= dict.fromkeys(STRUCK, "{}")
    source, text = draw_words(rng, inner)
    start = rng.choice([tag, tag.upper(), f'{tag} class="a"'])
    return f"<{start}>{source}</{tag}>", tags[tag].format(text)


posts = [draw_words(random.Random(seed), SHOWN | STRUCK) for seed in range(1000)]
mails = [mail(f"From: m{at}\nContent-Type: text/html", source) for at, (source, _) in enumerate(posts)]
threads, _ = mend("html", {"list": mails}, 0)
shown = dict(re.findall(r"^#\d+ (m\d+),.*\n((?:\|.*\n)*)", threads, re.MULTILINE))
for at, (source, text) in enumerate(posts):
    found = re.sub(r"(?m)^\| ?", "", shown[f"m{at}"]).removesuffix("\n")
    assert found == text, f"{source!r}\n   shown {found!r}\nexpected {text!r}"
