"""The Python side of mailboxes.stet: finds the messages in a folder, and decodes them."""
from __future__ import annotations

import codecs
import io
import itertools
import mailbox
import os
import pickle
import re

import pasted
from header_lines import split_headers
from mail_dates import envelope_seconds, unix_seconds
from mail_lines import ENVELOPE, HEADER, INDENTS, LINE, MAIL_HEADER, first_line, with_lf
from mime_parts import TooComplex, parse, parse_headers
from mime_text import body, decode_words, header
from snapshots import BLOCK_BYTES, Snapshot
from stet import Attachment, Caps, Entry, Finding, Mail, Place, Skip, SkipReason

PEEK_BYTES = 64 << 10  # how much is read to tell whether something is mail
SCAN_BYTES = 1 << 20  # how much of an mbox is searched at a time
COMPRESSED = (b"\x1f\x8b", b"BZh", b"\xfd7zXZ", b"PK\x03\x04", b"\x28\xb5\x2f\xfd")
HIDDEN_FROM = re.compile(rb"From (?<=[^\n]From )(?<![\r\n]>From )")
ONE_MESSAGE = re.compile(r"(/(cur|new)/[^/]+|(?i:\.eml))$")  # in a Maildir, or saved by itself
SENT_HEADER = re.compile(rb"(from|message-id|received|return-path):", re.IGNORECASE)


class Reader:
    def __init__(self, entries):
        self.entries = entries

    @staticmethod
    def open(folder: str, caps: Caps) -> Reader:
        os.scandir(folder).close()  # A folder that can't be listed is an error, and not a skip.
        return Reader(read_folder(folder, caps))

    def next(self) -> Entry | None:
        return next(self.entries, None)


def read_folder(top, caps):
    """Reads every file by itself, so Maildir and MH folders need no case of their own."""
    folders = [top]
    while folders:
        folder = folders.pop()
        try:
            items = list(os.scandir(folder))
        except OSError as error:
            yield Entry(Place(shown_name(folder, top), 0), unreadable(error))
            continue

        for item in items:
            name = shown_name(item.path, top)
            try:
                if item.is_dir(follow_symlinks=False):
                    folders.append(item.path)
                elif item.is_file(follow_symlinks=False):
                    found = read_file(item.path, caps)
                    while found:
                        position, _, finding = found.pop()
                        yield Entry(Place(name, position), finding)
                else:
                    yield Entry(Place(name, 0), skipped(SkipReason.not_a_file))
            except OSError as error:
                yield Entry(Place(name, 0), unreadable(error))


def shown_name(path, top):
    return os.fsencode(os.path.relpath(path, top)).decode("utf-8", "backslashreplace")


class Pile:
    """Holds a file's messages until it's known not to have changed. They're packed in one block,
    since Python wouldn't give back the memory of many small ones as they're handed over."""

    def __init__(self):
        self.packed, self.starts = bytearray(), []

    def __len__(self):
        return len(self.starts)

    def extend(self, items):
        for item in items:
            self.starts.append(len(self.packed))
            self.packed += pickle.dumps(item)

    def pop(self):
        start = self.starts.pop()
        item = pickle.loads(self.packed[start:])
        del self.packed[start:]
        return item


def read_file(path, caps):
    """Returns all that's in one version of a file, or fails if it's cut or rewritten meanwhile."""
    with open(path, "rb", buffering=0) as file:
        old, found = Snapshot(file), Pile()
        found.extend(read_snapshot(old, path, caps))
        if old.has_grown():
            read_growth(file, found, path, caps)
        old.check()
    return found


def read_growth(file, found, path, caps):
    """The last message may have been half written, so this reads on from its start. It does that
    just once, since a busy list may never stop."""
    position, start, _ = found.pop()
    if not found:  # Even what kind of file it is may have been unclear.
        position, start = 1, 0

    rest, old_count = Snapshot(file, start), len(found) + 1
    found.extend(read_snapshot(rest, path, caps, position))
    if rest.has_grown() and len(found) > old_count:
        found.pop()  # It's new, and may be half written too.
    rest.check()


def read_snapshot(snapshot, path, caps, first_position=1):
    """Yields a position, an offset and a Finding for each message in an mbox, or in a file of one."""
    file, size = io.BufferedReader(snapshot, BLOCK_BYTES), snapshot.size
    head = file.read(PEEK_BYTES)
    if head.startswith(COMPRESSED):
        yield 0, 0, skipped(SkipReason.compressed)
        return

    start = len(codecs.BOM_UTF8) if head.startswith(codecs.BOM_UTF8) else 0
    if ONE_MESSAGE.search(path) and has_mail_headers(head[start:]):
        yield 1, start, read_message(file, start, size, caps, is_mbox=False)
        return

    # The mailbox module ignores whatever comes before its first message, so that's read here.
    spans = mbox_spans(file, size)
    preamble_end = spans[0][0] if spans else size
    file.seek(start)
    preamble = file.read(min(preamble_end - start, PEEK_BYTES))
    text = preamble.lstrip()
    if starts_message(text):
        spans.insert(0, (start + len(preamble) - len(text), preamble_end))
    elif text or not spans or preamble_end > PEEK_BYTES:
        yield 0, 0, skipped(SkipReason.not_mail)

    for position, (start, stop) in enumerate(pasted.join_spans(file, spans), first_position):
        yield position, start, read_message(file, start, stop, caps, is_mbox=True)


def mbox_spans(file, size):
    """Returns the offsets at which each message starts and stops.

    Many archivers didn't escape the lines of a message's text that begin with "From ". So a piece
    that doesn't start like a message is put back. Each is judged by itself, so the work stays
    linear however many there are.
    """
    hidden = [cut for cut in hidden_cuts(file, size) if may_be_envelope(*around(file, cut, 1000))]
    cuts, starts = sorted([*OpenMbox(file).cuts(), *hidden]), []
    for cut, next_cut in itertools.pairwise([*cuts, size]):
        before, head = around(file, cut, min(next_cut - cut, PEEK_BYTES))
        if starts_message(head) if ends_line(before) else has_headers_below(head):
            starts.append(cut)
    return list(itertools.pairwise([*starts, size]))


class OpenMbox(mailbox.mbox):
    """The mailbox module would open the path again, and might find another version there. It has no
    public way to take an open file, or to say where its messages are."""

    def __init__(self, file):
        self._file, self._toc = file, None

    def cuts(self):
        """Returns the offsets at which the module cuts, which is at each "From " after an LF."""
        return [self._lookup(key)[0] for key in self.iterkeys()]


def hidden_cuts(file, size):
    """Yields the offset of each other "From ", unless it was escaped.

    Old Macs ended lines with CR alone. Where files were joined, an envelope may also follow a
    byte-order mark, or the last word of the file before.
    """
    for offset in range(0, size, SCAN_BYTES):
        base = max(offset - 2, 0)  # The pattern looks at the two bytes before a match.
        file.seek(base)
        chunk = file.read(offset - base + SCAN_BYTES + len(b"From"))
        for match in HIDDEN_FROM.finditer(chunk, offset - base):
            yield base + match.start()


def around(file, cut, size):
    """Returns a little of what's before a cut, and this much of what's after it."""
    file.seek(max(cut - 100, 0))
    return file.read(min(cut, 100)), file.read(size)


def ends_line(before):
    return not before or before.endswith((b"\n", b"\r", codecs.BOM_UTF8))


def may_be_envelope(before, head):
    return ends_line(before) or (ENVELOPE.fullmatch(first_line(head)) and not is_quoted(before))


def is_quoted(before):
    """Whether what follows is indented, marked with >, or the value of a header."""
    if before.endswith((b" ", b"\t")):
        return before.rstrip(b" \t")[-1:] in (b"", b"\n", b"\r", b">", b":")
    return not before.rstrip(b">")[-1:].strip()


def starts_message(head):
    if not head.startswith(b"From "):
        return has_mail_headers(head)

    line = first_line(head)
    if ENVELOPE.fullmatch(line):
        return True

    # A sentence may begin with "From " too. It may introduce pasted headers, or have a line such as
    # "Date: Saturday" below it.
    return not line.endswith(b":") and has_headers_below(head)


def has_headers_below(head):
    """Looks below a "From " line, and below any ">From " lines that old relays added to it."""
    line = LINE.match(head)
    while head.startswith(b">From ", line.end()):
        line = LINE.match(head, line.end())
    return has_mail_headers(head[line.end() :], SENT_HEADER)


def has_mail_headers(head, wanted=MAIL_HEADER):
    for line in LINE.finditer(head):
        if wanted.match(line[1]):
            return True
        if not HEADER.match(line[1]) and not line[1].startswith(INDENTS):
            break

    if not HEADER.match(head):
        return False

    # They may run on below a broken line.
    lines = list(itertools.takewhile(bool, (line[1] for line in LINE.finditer(head))))
    return any(map(wanted.match, split_headers(lines).headers))


def read_message(file, start, stop, caps, is_mbox):
    file.seek(start)
    is_too_large = stop - start > caps.message
    stored = with_lf(file.read(min(stop - start, PEEK_BYTES) if is_too_large else stop - start))
    if is_mbox:  # A byte-order mark at the end belongs to the file that was joined on.
        stored = stored.replace(b"\n>From ", b"\nFrom ").removesuffix(codecs.BOM_UTF8)
    envelope = ""
    if stored.startswith(b"From "):
        envelope, stored = first_line(stored).decode("latin-1"), stored[LINE.match(stored).end() :]

    message_id = ""
    try:
        message_id = header(parse_headers(stored[:PEEK_BYTES]), "message-id")
        if is_too_large:
            return skipped(SkipReason.message_too_large, message_id)
        return within_caps(decode(parse(stored), envelope, stop - start), caps)
    except TooComplex as error:
        return skipped(SkipReason.unreadable(str(error)), message_id)
    except Exception as error:  # One message that defeats the parser mustn't lose the others.
        return unreadable(error, message_id)


def decode(message, envelope, stored_size):
    text, attachments = body(message)
    sent = unix_seconds(header(message, "date"))
    return Mail(
        stored_size=stored_size,
        message_id=header(message, "message-id"),
        in_reply_to=header(message, "in-reply-to"),
        references=header(message, "references"),
        sender=decode_words(header(message, "from")),
        subject=decode_words(header(message, "subject")),
        unix_seconds=sent,
        envelope_seconds=envelope_seconds(envelope) if sent is None else None,
        text=text,
        attachments=[Attachment(*each) for each in attachments],
    )


def within_caps(mail, caps):
    headers = [mail.message_id, mail.in_reply_to, mail.references, mail.sender, mail.subject]
    headers.append("".join(each.name + each.digest for each in mail.attachments))
    if any(len(value.encode()) > caps.header for value in headers):
        fits = len(mail.message_id.encode()) <= caps.header
        return skipped(SkipReason.header_too_large, mail.message_id if fits else "")
    if len(mail.text.encode()) > caps.text:
        return skipped(SkipReason.text_too_large, mail.message_id)
    return Finding.mail(mail)


def skipped(reason, message_id=""):
    return Finding.skipped(Skip(reason, message_id))


def unreadable(error, message_id=""):
    why = getattr(error, "strerror", None) or type(error).__name__
    return skipped(SkipReason.unreadable(why), message_id)
