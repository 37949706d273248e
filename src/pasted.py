"""Keeps a pasted envelope, such as one in a mail log, as text of the message that it was pasted into.

An envelope was pasted if no mail header comes between it and the next blank line. Three steps of
reading would each lose that text, so each has a function here:

- Cutting an mbox would start a message there, so `join_spans` puts it back.
- Reading headers would take what's below it for more of them, so `find_in_headers` says where to stop.
- Decoding would take it for the end of an attachment or of HTML, so `find_in_body` says where to cut.
"""
import re

from mail_lines import MAIL_HEADER, is_envelope, last_match

CHUNK_BYTES = 64 << 10  # how much of a file is searched at a time
FROM_LINE = re.compile(rb"^From .*", re.MULTILINE)
# Finds the next mail header, whose name is group 1, or else the blank line that comes before it.
HEADER_OR_BLANK = re.compile(rb"\n[\r\n]|\r\r[^\r\n]|[\r\n]" + MAIL_HEADER.pattern, re.IGNORECASE)


def join_spans(file, spans):
    """Joins each span of an mbox whose envelope was pasted to the one above it, if there is one."""
    joined = spans[:1]
    for start, stop in spans[1:]:
        if is_span_pasted(file, start, stop):
            joined[-1] = (joined[-1][0], stop)
        else:
            joined.append((start, stop))
    return joined


def is_span_pasted(file, start, stop):
    for offset in range(start, stop, CHUNK_BYTES):
        file.seek(offset)  # Chunks overlap by the longest header's name.
        chunk = file.read(min(CHUNK_BYTES + len(b"return-path:"), stop - offset))
        if below := HEADER_OR_BLANK.search(chunk):
            return not below[1]
    return True


def find_in_headers(lines):
    """Returns the index of the first pasted envelope in lines that aren't blank, or else their number."""
    below = range(last_match(MAIL_HEADER, lines), len(lines))
    return next((at for at in below if is_envelope(lines[at])), len(lines))


def find_in_body(body, start):
    """Returns the offset of the next pasted envelope, or None."""
    while line := FROM_LINE.search(body, start):
        start = line.end()
        if is_envelope(line[0]):
            below = HEADER_OR_BLANK.search(body, start)
            if not below or not below[1]:
                return line.start()
            start = below.end()
    return None
