"""Tells headers from text, in the lines above a message's first blank one."""
import itertools
import re
from typing import NamedTuple

ENVELOPE = re.compile(
    rb"From +(\S+( at \S+)? +)?(Mon|Tue|Wed|Thu|Fri|Sat|Sun) [A-Z][a-z]{2} +\d+ +\d+:\d\d(:\d\d)?"
    rb"( +[-+A-Z\d]+)+( remote from \S+)?"  # the year, and any time zone
)
LINE = re.compile(rb"([^\r\n]*)(\r*\n|\r|\Z)")
HEADER = re.compile(rb"([!-9;-~]+):")
MAIL_HEADER = re.compile(rb"(from|date|subject|message-id|received|return-path):", re.IGNORECASE)
# Finds the next mail header, whose name is group 1, or else the blank line that comes before it.
HEADER_OR_BLANK = re.compile(rb"\n[\r\n]|\r\r[^\r\n]|[\r\n]" + MAIL_HEADER.pattern, re.IGNORECASE)
FROM_LINE = re.compile(rb"^From .*", re.MULTILINE)
ID_LINE = re.compile(rb"(?:<[^<>@\s]*+@[^<>\s]*+>\s*+)++")
INDENTS = (b" ", b"\t")

# The headers that are looked for below a broken line. IDs in a part or a forward link nothing.
SOUGHT_IN_PART = {b"content-type"}
SOUGHT_IN_MESSAGE = {b"content-type", b"message-id", b"in-reply-to", b"references"}


def with_lf(stored):
    """Ends a message's lines with LF. CR alone only ends one if it ends the first."""
    stored = stored.replace(b"\r\n", b"\n")
    return stored.replace(b"\r", b"\n") if LINE.match(stored)[2] == b"\r" else stored


class Split(NamedTuple):
    headers: list
    broken: list  # lines that are among the headers, and aren't headers
    text: list  # the start of the text, if that has no blank line above it


def split_headers(lines, sought=SOUGHT_IN_MESSAGE):
    """Headers end at a broken line, unless one that's sought and hasn't been seen is below it."""
    lines = without_relays(lines)
    headers, broken = [], []
    last = broken
    end = pasted_at(lines)
    folded = list(with_ids_indented(lines[:end]))
    for line in folded:
        if not line.startswith(INDENTS):  # An indented line goes with the one above it.
            last = headers if HEADER.match(line) else broken
        last.append(line)

    intact = folded.index(broken[0]) if broken else end
    late = names(headers) - names(folded[:intact])
    if late & sought or late & names(filter(MAIL_HEADER.match, above_prose(folded))):
        return Split(headers, broken, lines[end:])
    return Split(folded[:intact], [], lines[intact:])


def with_ids_indented(lines):
    """A line of nothing but IDs continues References, even if its mailer didn't indent it."""
    is_in_references = False
    for line in lines:
        if is_in_references and ID_LINE.fullmatch(line):
            line = b" " + line
        elif not line.startswith(INDENTS):
            is_in_references = line.lower().startswith(b"references:")
        yield line


def names(lines):
    return {match[1].lower() for match in map(HEADER.match, lines) if match}


def above_prose(lines):
    """Relays put "From " lines among headers, so neither those nor an indent show that text began."""
    starts = (b"From ", *INDENTS)
    return list(itertools.takewhile(lambda line: HEADER.match(line) or line.startswith(starts), lines))


def without_relays(lines):
    """Drops the envelopes that have headers below them. Those at the very top needn't have a date."""
    end = min(last_match(HEADER, above_prose(lines)), last_match(MAIL_HEADER, lines))
    above = itertools.dropwhile(lambda line: line.startswith(b"From "), lines[:end])
    return [line for line in above if not is_envelope(line)] + lines[end:]


def pasted_at(lines):
    """Returns the index of the first envelope with no mail header below it, which is always text."""
    below = range(last_match(MAIL_HEADER, lines), len(lines))
    return next((at for at in below if is_envelope(lines[at])), len(lines))


def find_pasted(text, start):
    """Returns the offset in a text of the next such envelope, or None."""
    while line := FROM_LINE.search(text, start):
        start = line.end()
        if is_envelope(line[0]):
            below = HEADER_OR_BLANK.search(text, start)
            if not below or not below[1]:
                return line.start()
            start = below.end()
    return None


def is_envelope(line):
    return ENVELOPE.fullmatch(line.rstrip())


def last_match(pattern, lines):
    return max((at for at, line in enumerate(lines) if pattern.match(line)), default=0)
