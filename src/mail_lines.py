"""Recognizes the single lines of stored mail: envelopes, headers and the ways that lines end."""
import re

ENVELOPE = re.compile(
    rb"From +(\S+( at \S+)? +)?(Mon|Tue|Wed|Thu|Fri|Sat|Sun) [A-Z][a-z]{2} +\d+ +\d+:\d\d(:\d\d)?"
    rb"( +[-+A-Z\d]+)+( remote from \S+)?"  # the year, and any time zone
)
LINE = re.compile(rb"([^\r\n]*)(\r*\n|\r|\Z)")
HEADER = re.compile(rb"([!-9;-~]+):")
MAIL_HEADER = re.compile(rb"(from|date|subject|message-id|received|return-path):", re.IGNORECASE)
INDENTS = (b" ", b"\t")


def with_lf(stored):
    """Ends a message's lines with LF. CR alone only ends one if it ends the first."""
    stored = stored.replace(b"\r\n", b"\n")
    return stored.replace(b"\r", b"\n") if LINE.match(stored)[2] == b"\r" else stored


def first_line(head):
    return LINE.match(head)[1].rstrip()


def is_envelope(line):
    return ENVELOPE.fullmatch(line.rstrip())


def last_match(pattern, lines):
    """Returns the index of the last line that matches, or 0 if none does."""
    return max((at for at, line in enumerate(lines) if pattern.match(line)), default=0)
