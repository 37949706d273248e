"""Finds where each message in an mbox starts and stops."""
import codecs
import itertools
import mailbox
import re
from typing import NamedTuple

import pasted
from header_lines import PEEK_BYTES, begins_with_headers
from mail_lines import ENVELOPE, LINE, first_line

SCAN_BYTES = 1 << 20  # how much of an mbox is searched at a time
HIDDEN_FROM = re.compile(rb"From (?<=[^\n]From )(?<![\r\n]>From )")
# Prose may have a line such as "Date: Saturday", but seldom one of these.
SENT_HEADER = re.compile(rb"(from|message-id|received|return-path):", re.IGNORECASE)


class Mbox(NamedTuple):
    begins_with_mail: bool
    spans: list  # the offsets at which each message starts and stops


def cut_mbox(file, text_start, size):
    """`text_start` is the offset after any byte-order mark."""
    spans = message_spans(file, size)

    # The mailbox module ignores whatever comes before its first message, so that's read here.
    preamble_end = spans[0][0] if spans else size
    file.seek(text_start)
    preamble = file.read(min(preamble_end - text_start, PEEK_BYTES))
    text = preamble.lstrip()
    if starts_message(text):
        spans.insert(0, (text_start + len(preamble) - len(text), preamble_end))
        begins_with_mail = True
    else:
        begins_with_mail = bool(spans) and not text and preamble_end <= PEEK_BYTES
    return Mbox(begins_with_mail, pasted.join_spans(file, spans))


def message_spans(file, size):
    """Many archivers didn't escape the lines of a message's text that begin with "From ". So a piece
    that doesn't start like a message is put back. Each is judged by itself, so the work stays
    linear however many there are."""
    hidden = [cut for cut in hidden_cuts(file, size) if may_be_envelope(*around(file, cut, 1000))]
    cuts, starts = sorted([*OpenMbox(file).cuts(), *hidden]), []
    for cut, next_cut in itertools.pairwise([*cuts, size]):
        before, head = around(file, cut, min(next_cut - cut, PEEK_BYTES))
        if starts_message(head) if ends_line(before) else is_above_sent_headers(head):
            starts.append(cut)
    return list(itertools.pairwise([*starts, size]))


class OpenMbox(mailbox.mbox):
    """The mailbox module would open the path again, and might find another version there. It has no
    public way to take an open file, or to say where its messages are."""

    def __init__(self, file):
        self._file, self._toc = file, None

    def cuts(self):
        """Returns the offsets at which the module cuts, which is at each "From " after an LF."""
        return [self._lookup(key)[0] for key in self.iterkeys()]


def hidden_cuts(file, size):
    """Yields the offset of each other "From ", unless it was escaped.

    Old Macs ended lines with CR alone. Where files were joined, an envelope may also follow a
    byte-order mark, or the last word of the file before.
    """
    for offset in range(0, size, SCAN_BYTES):
        base = max(offset - 2, 0)  # The pattern looks at the two bytes before a match.
        file.seek(base)
        chunk = file.read(offset - base + SCAN_BYTES + len(b"From"))
        for match in HIDDEN_FROM.finditer(chunk, offset - base):
            yield base + match.start()


def around(file, cut, size):
    """Returns a little of what's before a cut, and this much of what's after it."""
    file.seek(max(cut - 100, 0))
    return file.read(min(cut, 100)), file.read(size)


def ends_line(before):
    return not before or before.endswith((b"\n", b"\r", codecs.BOM_UTF8))


def may_be_envelope(before, head):
    return ends_line(before) or (ENVELOPE.fullmatch(first_line(head)) and not is_quoted(before))


def is_quoted(before):
    """Whether what follows is indented, marked with >, or the value of a header."""
    if before.endswith((b" ", b"\t")):
        return before.rstrip(b" \t")[-1:] in (b"", b"\n", b"\r", b">", b":")
    return not before.rstrip(b">")[-1:].strip()


def starts_message(head):
    if not head.startswith(b"From "):
        return begins_with_headers(head)

    line = first_line(head)
    if ENVELOPE.fullmatch(line):
        return True

    # A sentence may begin with "From " too, and one that ends in a colon may introduce pasted headers.
    return not line.endswith(b":") and is_above_sent_headers(head)


def is_above_sent_headers(head):
    """Looks below a "From " line, and below any ">From " lines that old relays added to it."""
    line = LINE.match(head)
    while head.startswith(b">From ", line.end()):
        line = LINE.match(head, line.end())
    return begins_with_headers(head[line.end() :], SENT_HEADER)
