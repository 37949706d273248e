"""Turns HTML into plain text. Whatever isn't plainly markup is kept.

This doesn't use html.parser, which takes <ann@example.org> for a tag, and whose time grows with the
square of the number of tags that aren't closed.
"""
import html
import re

NAME = r"[a-z][a-z0-9]*+(?:[:_-][a-z0-9]++)*+"
# No match runs past the start of another tag that has attributes, which keeps the search linear.
INNER_BRACKET = rf"<(?!/?{NAME}[\s/])"
VALUE = rf"""=\s*+(?:"(?:[^"<]++|{INNER_BRACKET})*+"|'(?:[^'<]++|{INNER_BRACKET})*+')"""
MARKUP = re.compile(
    rf"<(?P<end>/?)(?P<tag>{NAME})(?:[\s/](?:[^<>=]++|{VALUE}|=)*+)?>"
    r"|<!---?>|<!--|<!\[CDATA\[|<[!?][^<>]*+>",
    re.IGNORECASE | re.ASCII,
)

# How each section that holds no markup ends.
SECTION_ENDS = {
    "<!--": re.compile(r"--[\s!]*+>"),
    "<![cdata[": re.compile(r"\]\]>"),
    "script": re.compile(r"</script\s*>", re.IGNORECASE),
    "style": re.compile(r"</style\s*>", re.IGNORECASE),
}
BREAKS = set(
    """address article aside blockquote br caption center dd details div dl dt fieldset figcaption
    figure footer form h1 h2 h3 h4 h5 h6 header hr legend li main nav ol option p pre section summary
    table title tr ul""".split()
)
SIGNS = {"sup": "^", "sub": "_"}
STRUCK = "[struck: "
MAX_MARKS = 20  # so that deep nesting can't multiply the size of the text


def html_to_text(source):
    page, at, ends = Page(), 0, dict(SECTION_ENDS)
    while markup := MARKUP.search(source, at):
        page.add_text(html.unescape(source[at : markup.start()]))
        at, name = markup.end(), (markup["tag"] or markup[0]).lower()
        if markup["end"] or name not in ends:
            page.add_tag(name, -1 if markup["end"] else 1)
        elif end := ends[name].search(source, at):
            if name == "<![cdata[":
                page.add_text(source[at : end.start()])
            at = end.end()
        else:  # It's never closed, so what follows is kept, and no later one is closed either.
            del ends[name]

    page.add_text(html.unescape(source[at:]))
    page.set_struck_depth(0)
    page.end_line()
    return "\n".join(page.lines)


class Page:
    """Keeps the text and its line breaks, and marks a blockquote with > as plain mail does."""

    def __init__(self):
        self.lines, self.pieces, self.quote_depth, self.pre_depth = [], [], 0, 0
        self.struck_depth, self.has_struck_words, self.is_after_br = 0, False, False
        self.prefixes = []  # SIGNS and STRUCK wait here for a word, so an empty element leaves nothing.
        self.last_worded = None  # the index of the last line that isn't blank

    def add_text(self, text):
        if words := text.lstrip():
            text = text[: -len(words)] + "".join(self.prefixes) + words
            self.prefixes, self.has_struck_words, self.is_after_br = [], self.struck_depth > 0, False
        self.pieces.append(text)

    def add_tag(self, tag, step):
        if tag in BREAKS:
            self.end_line()
            if tag == "br" and step > 0 and self.is_after_br:
                self.add_line("")
            self.is_after_br = tag == "br"
        elif tag in ("td", "th"):
            self.pieces.append(" ")
        if tag == "blockquote":
            self.quote_depth = max(self.quote_depth + step, 0)
        elif tag == "pre":
            self.pre_depth = max(self.pre_depth + step, 0)
        elif tag in ("s", "strike", "del"):
            self.set_struck_depth(max(self.struck_depth + step, 0))
        elif tag in SIGNS and step > 0:
            self.prefixes.append(SIGNS[tag])
        elif tag in SIGNS and self.prefixes[-1:] == [SIGNS[tag]]:
            self.prefixes.pop()

    def set_struck_depth(self, depth):
        if depth and not self.struck_depth:
            self.prefixes.append(STRUCK)
            self.has_struck_words = False
        elif self.struck_depth and not depth:
            self.end_struck()
        self.struck_depth = depth

    def end_struck(self):
        if self.has_struck_words:
            self.add_to_last_word("]")
        else:
            while self.prefixes.pop() != STRUCK:
                pass

    def add_to_last_word(self, ending):
        worded = next((at for at in reversed(range(len(self.pieces))) if self.pieces[at].strip()), None)
        texts, at = (self.lines, self.last_worded) if worded is None else (self.pieces, worded)
        end = len(texts[at].rstrip())
        texts[at] = texts[at][:end] + ending + texts[at][end:]

    def end_line(self):
        text, self.pieces = "".join(self.pieces), []
        if text.strip():
            for line in text.splitlines() if self.pre_depth else [" ".join(text.split())]:
                self.add_line(line)

    def add_line(self, line):
        if line.strip():
            self.last_worded = len(self.lines)
        self.lines.append("> " * min(self.quote_depth, MAX_MARKS) + line)
