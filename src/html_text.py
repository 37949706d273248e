"""Turns HTML into plain text. Whatever isn't plainly markup is kept.

This doesn't use html.parser, which takes <ann@example.org> for a tag, and whose time grows with the
square of the number of tags that aren't closed.
"""
import html
import re

NAME = r"[a-z][a-z0-9]*+(?:[:_-][a-z0-9]++)*+"
# No match runs past the start of another tag that has attributes, which keeps the search linear.
INNER_BRACKET = rf"<(?!/?{NAME}[\s/])"
VALUE = rf"""=\s*+(?:"(?:[^"<]++|{INNER_BRACKET})*+"|'(?:[^'<]++|{INNER_BRACKET})*+')"""
MARKUP = re.compile(
    rf"<(?P<end>/?)(?P<tag>{NAME})(?:[\s/](?:[^<>=]++|{VALUE}|=)*+)?>|<!--|<!\[CDATA\[|<[!?][^<>]*+>",
    re.IGNORECASE | re.ASCII,
)

# How each section that holds no markup ends.
SECTION_ENDS = {
    "<!--": re.compile(r"--[\s!]*+>"),
    "<![cdata[": re.compile(r"\]\]>"),
    "script": re.compile(r"</script\s*>", re.IGNORECASE),
    "style": re.compile(r"</style\s*>", re.IGNORECASE),
}
BREAKS = set(
    """address article aside blockquote br caption center dd details div dl dt fieldset figcaption
    figure footer form h1 h2 h3 h4 h5 h6 header hr legend li main nav ol option p pre section summary
    table title tr ul""".split()
)
MAX_MARKS = 20  # so that deep nesting can't multiply the size of the text


def html_to_text(source):
    page, at, ends = Page(), 0, dict(SECTION_ENDS)
    while markup := MARKUP.search(source, at):
        page.pieces.append(html.unescape(source[at : markup.start()]))
        at, name = markup.end(), (markup["tag"] or markup[0]).lower()
        if markup["end"] or name not in ends:
            page.add_tag(name, -1 if markup["end"] else 1)
        elif end := ends[name].search(source, at):
            if name == "<![cdata[":
                page.pieces.append(source[at : end.start()])
            at = end.end()
        else:  # It's never closed, so what follows is kept, and no later one is closed either.
            del ends[name]

    page.pieces.append(html.unescape(source[at:]))
    page.end_line()
    return "\n".join(page.lines)


class Page:
    """Keeps the text and its line breaks, and marks a blockquote with > as plain mail does."""

    def __init__(self):
        self.lines, self.pieces, self.quote_depth, self.pre_depth = [], [], 0, 0

    def add_tag(self, tag, step):
        if tag in BREAKS:
            self.end_line()
        elif tag in ("td", "th"):
            self.pieces.append(" ")
        if tag == "blockquote":
            self.quote_depth = max(self.quote_depth + step, 0)
        elif tag == "pre":
            self.pre_depth = max(self.pre_depth + step, 0)

    def end_line(self):
        text, self.pieces = "".join(self.pieces), []
        marks = "> " * min(self.quote_depth, MAX_MARKS)
        if text.strip():
            lines = text.splitlines() if self.pre_depth else [" ".join(text.split())]
            self.lines += [marks + line for line in lines]
