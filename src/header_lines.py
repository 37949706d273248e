"""Tells headers from text, in the lines above a message's first blank one."""
import itertools
import re
from typing import NamedTuple

import pasted
from mail_lines import HEADER, INDENTS, LINE, MAIL_HEADER, is_envelope, last_match

PEEK_BYTES = 64 << 10  # how much is read to tell whether something is mail
ID_LINE = re.compile(rb"(?:<[^<>@\s]*+@[^<>\s]*+>\s*+)++")

# The headers that are looked for below a broken line. IDs in a part or a forward link nothing.
SOUGHT_IN_PART = {b"content-type"}
SOUGHT_IN_MESSAGE = {b"content-type", b"message-id", b"in-reply-to", b"references"}


def begins_with_headers(head, wanted=MAIL_HEADER):
    """Whether these bytes begin with headers, of which one is wanted."""
    for line in LINE.finditer(head):
        if wanted.match(line[1]):
            return True
        if not HEADER.match(line[1]) and not line[1].startswith(INDENTS):
            break

    if not HEADER.match(head):
        return False

    # They may run on below a broken line.
    lines = list(itertools.takewhile(bool, (line[1] for line in LINE.finditer(head))))
    return any(map(wanted.match, split_headers(lines).headers))


class Split(NamedTuple):
    headers: list
    broken: list  # lines that are among the headers, and aren't headers
    text: list  # the start of the text, if that has no blank line above it


def split_headers(lines, sought=SOUGHT_IN_MESSAGE):
    """Headers end at a broken line, unless one that's sought and hasn't been seen is below it."""
    lines = without_relays(lines)
    headers, broken = [], []
    last = broken
    end = pasted.find_in_headers(lines)
    folded = list(with_ids_indented(lines[:end]))
    for line in folded:
        if not line.startswith(INDENTS):  # An indented line goes with the one above it.
            last = headers if HEADER.match(line) else broken
        last.append(line)

    intact = folded.index(broken[0]) if broken else end
    late = names(headers) - names(folded[:intact])
    if late & sought or late & names(filter(MAIL_HEADER.match, above_prose(folded))):
        return Split(headers, broken, lines[end:])
    return Split(folded[:intact], [], lines[intact:])


def with_ids_indented(lines):
    """A line of nothing but IDs continues References, even if its mailer didn't indent it."""
    is_in_references = False
    for line in lines:
        if is_in_references and ID_LINE.fullmatch(line):
            line = b" " + line
        elif not line.startswith(INDENTS):
            is_in_references = line.lower().startswith(b"references:")
        yield line


def names(lines):
    return {match[1].lower() for match in map(HEADER.match, lines) if match}


def above_prose(lines):
    """Relays put "From " lines among headers, so neither those nor an indent show that text began."""
    starts = (b"From ", *INDENTS)
    return list(itertools.takewhile(lambda line: HEADER.match(line) or line.startswith(starts), lines))


def without_relays(lines):
    """Drops the envelopes that have headers below them. Those at the very top needn't have a date."""
    end = min(last_match(HEADER, above_prose(lines)), last_match(MAIL_HEADER, lines))
    above = itertools.dropwhile(lambda line: line.startswith(b"From "), lines[:end])
    return [line for line in above if not is_envelope(line)] + lines[end:]
