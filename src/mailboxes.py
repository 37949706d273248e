"""The Python side of mailboxes.stet: finds the messages in a folder, and decodes them."""
from __future__ import annotations

import codecs
import email.message
import email.parser
import email.utils
import mailbox
import os
import re
from datetime import datetime, timezone

from mime_text import body, decode_words, header
from stet import Attachment, Caps, Entry, Finding, Mail, Place, Skip, SkipReason

PEEK_BYTES = 64 << 10  # how much is read to tell whether something is mail
COMPRESSED = (b"\x1f\x8b", b"BZh", b"\xfd7zXZ", b"PK\x03\x04", b"\x28\xb5\x2f\xfd")
ENVELOPE = re.compile(
    rb"From +(\S+( at \S+)? +)?(Mon|Tue|Wed|Thu|Fri|Sat|Sun) [A-Z][a-z]{2} +\d+ +\d+:\d\d(:\d\d)?"
    rb"( +[-+A-Z\d]+)+( remote from \S+)?"  # the year, and any time zone
)
ONE_MESSAGE = re.compile(r"(/(cur|new)/[^/]+|\.eml)$")  # a path in a Maildir, or of a saved message
HEADER_LINE = re.compile(rb"[!-9;-~]+:|[ \t]")
MAIL_HEADER = re.compile(rb"(from|date|subject|message-id|received|return-path):", re.IGNORECASE)
SENT_HEADER = re.compile(rb"(from|message-id|received|return-path):", re.IGNORECASE)


class Reader:
    def __init__(self, entries):
        self.entries = entries

    @staticmethod
    def open(folder: str, caps: Caps) -> Reader:
        os.scandir(folder).close()  # A folder that can't be listed is an error, and not a skip.
        return Reader(read_folder(folder, caps))

    def next(self) -> Entry | None:
        return next(self.entries, None)


def read_folder(top, caps):
    """Reads every file by itself, so Maildir and MH folders need no case of their own."""
    folders = [top]
    while folders:
        folder = folders.pop()
        try:
            items = list(os.scandir(folder))
        except OSError as error:
            yield Entry(Place(shown_name(folder, top), 0), unreadable(error))
            continue

        for item in items:
            name = shown_name(item.path, top)
            try:
                if item.is_dir(follow_symlinks=False):
                    folders.append(item.path)
                elif item.is_file(follow_symlinks=False):
                    for position, finding in read_file(item.path, caps):
                        yield Entry(Place(name, position), finding)
                else:
                    yield Entry(Place(name, 0), skipped(SkipReason.not_a_file))
            except OSError as error:
                yield Entry(Place(name, 0), unreadable(error))


def shown_name(path, top):
    return os.fsencode(os.path.relpath(path, top)).decode("utf-8", "backslashreplace")


def read_file(path, caps):
    """Yields a position and a Finding for each message in an mbox, or in a file that holds one."""
    with open(path, "rb") as file:
        size = os.fstat(file.fileno()).st_size
        head = file.read(PEEK_BYTES)
        if head.startswith(COMPRESSED):
            yield 0, skipped(SkipReason.compressed)
            return

        start = len(codecs.BOM_UTF8) if head.startswith(codecs.BOM_UTF8) else 0
        if ONE_MESSAGE.search(path) and has_mail_headers(head[start:]):
            yield 1, read_message(file, start, size, caps, is_mbox=False)
            return

        # The mailbox module ignores whatever comes before its first message, so that's read here.
        spans = mbox_spans(path, file, size)
        preamble_end = spans[0][0] if spans else size
        file.seek(start)
        preamble = file.read(min(preamble_end - start, PEEK_BYTES))
        text = preamble.lstrip()
        if starts_message(text):
            spans.insert(0, (start + len(preamble) - len(text), preamble_end))
        elif text or not spans or preamble_end > PEEK_BYTES:
            yield 0, skipped(SkipReason.not_mail)

        for position, (start, stop) in enumerate(spans, 1):
            yield position, read_message(file, start, stop, caps, is_mbox=True)


def mbox_spans(path, file, size):
    """Returns the offsets at which each message starts and stops.

    The mailbox module cuts at every line that begins with "From ", and many archivers didn't escape
    such lines in a message's text. So a piece that doesn't start like a message is put back.
    """
    box = mailbox.mbox(path, create=False)
    try:
        sizes = [piece_size(box.get_file(key, from_=True)) for key in box.iterkeys()]
    finally:
        box.close()

    # The pieces run to the end of the file, but each leaves out the blank line after it, if any.
    spans, stop, message_stop = [], size, size
    for piece in reversed(sizes):
        file.seek(stop - 2)
        start = stop - piece - (1 if file.read(2) == b"\n\n" else 0)
        file.seek(start)
        if starts_message(file.read(min(piece, PEEK_BYTES))):
            spans.append((start, message_stop))
            message_stop = start
        stop = start
    return spans[::-1]


def piece_size(piece):
    piece.seek(0, os.SEEK_END)
    return piece.tell()


def starts_message(head):
    if not head.startswith(b"From "):
        return has_mail_headers(head)

    # A sentence may begin with "From " too, and have a line such as "Date: Saturday" below it.
    line, _, rest = head.partition(b"\n")
    if ENVELOPE.fullmatch(line.rstrip()):
        return True
    return not line.rstrip().endswith(b":") and has_mail_headers(rest, SENT_HEADER)


def has_mail_headers(head, wanted=MAIL_HEADER):
    for line in head.split(b"\n"):
        if wanted.match(line):
            return True
        if not HEADER_LINE.match(line):
            break
    return False


def read_message(file, start, stop, caps, is_mbox):
    file.seek(start)
    is_too_large = stop - start > caps.message
    stored = file.read(min(stop - start, PEEK_BYTES) if is_too_large else stop - start)
    stored = stored.replace(b"\r\n", b"\n")
    if is_mbox:
        stored = stored.replace(b"\n>From ", b"\nFrom ")

    message_id = ""
    try:
        headers = email.parser.BytesHeaderParser().parsebytes(stored[:PEEK_BYTES])
        message_id = header(headers, "message-id")
        if is_too_large:
            return skipped(SkipReason.message_too_large, message_id)
        return within_caps(decode(parse(stored), stop - start), caps)
    except Exception as error:  # One message that defeats the parser mustn't lose the others.
        return unreadable(error, message_id)


def parse(stored):
    """The parser drops all that follows the end of a multipart which never began. So a message
    that has one is read again, as if that part had named no boundary."""
    message = mailbox.Message(stored)
    multiparts = [part for part in message.walk() if part.get_content_maintype() == "multipart"]
    opened = {part.get_boundary() for part in multiparts if part.is_multipart()}
    unopened = {part.get_boundary() for part in multiparts} - opened - {None}
    if not unopened:
        return message

    class Part(email.message.Message):
        def get_boundary(self, failobj=None):
            boundary = super().get_boundary(failobj)
            return failobj if boundary in unopened else boundary

    return email.parser.BytesParser(Part).parsebytes(stored)


def decode(message, stored_size):
    text, attachments = body(message)
    return Mail(
        stored_size=stored_size,
        message_id=header(message, "message-id"),
        in_reply_to=header(message, "in-reply-to"),
        references=header(message, "references"),
        sender=decode_words(header(message, "from")),
        subject=decode_words(header(message, "subject")),
        unix_seconds=unix_seconds(header(message, "date")),
        text=text,
        attachments=[Attachment(*each) for each in attachments],
    )


def within_caps(mail, caps):
    headers = [mail.message_id, mail.in_reply_to, mail.references, mail.sender, mail.subject]
    headers.append("".join(each.name + each.digest for each in mail.attachments))
    if any(len(value.encode()) > caps.header for value in headers):
        fits = len(mail.message_id.encode()) <= caps.header
        return skipped(SkipReason.header_too_large, mail.message_id if fits else "")
    if len(mail.text.encode()) > caps.text:
        return skipped(SkipReason.text_too_large, mail.message_id)
    return Finding.mail(mail)


def unix_seconds(date):
    """Reads a Date header. One with no zone is taken as UTC, and not as this machine's time."""
    try:
        year, month, day, hour, minute, second, *_, offset = email.utils.parsedate_tz(date)
        year += 1900 if year < 1000 else 0  # Some mailers wrote the year 2001 as 101.
        moment = datetime(year, month, day, hour, minute, tzinfo=timezone.utc)
    except (TypeError, ValueError, IndexError, OverflowError):
        return None
    if not 0 <= second <= 60 or abs(offset or 0) >= 24 * 3600:
        return None
    return int(moment.timestamp()) + second - (offset or 0)


def skipped(reason, message_id=""):
    return Finding.skipped(Skip(reason, message_id))


def unreadable(error, message_id=""):
    why = getattr(error, "strerror", None) or type(error).__name__
    return skipped(SkipReason.unreadable(why), message_id)
