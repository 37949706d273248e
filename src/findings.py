"""Decodes one stored message into a Finding, which is its mail or the reason for skipping it."""
import codecs

from header_lines import PEEK_BYTES
from mail_dates import envelope_seconds, unix_seconds
from mail_lines import LINE, first_line, with_lf
from mime_parts import TooComplex, parse, parse_headers
from mime_text import body, decode_words, header
from stet import Attachment, Finding, Mail, Skip, SkipReason


def read_message(file, start, stop, caps, is_mbox):
    file.seek(start)
    is_too_large = stop - start > caps.message
    stored = with_lf(file.read(min(stop - start, PEEK_BYTES) if is_too_large else stop - start))
    if is_mbox:  # A byte-order mark at the end belongs to the file that was joined on.
        stored = stored.replace(b"\n>From ", b"\nFrom ").removesuffix(codecs.BOM_UTF8)
    envelope = ""
    if stored.startswith(b"From "):
        envelope, stored = first_line(stored).decode("latin-1"), stored[LINE.match(stored).end() :]

    message_id = ""
    try:
        message_id = header(parse_headers(stored[:PEEK_BYTES]), "message-id")
        if is_too_large:
            return skipped(SkipReason.message_too_large, message_id)
        return within_caps(decode(parse(stored), envelope, stop - start), caps)
    except TooComplex as error:
        return skipped(SkipReason.unreadable(str(error)), message_id)
    except Exception as error:  # One message that defeats the parser mustn't lose the others.
        return unreadable(error, message_id)


def decode(message, envelope, stored_size):
    text, attachments = body(message)
    sent = unix_seconds(header(message, "date"))
    return Mail(
        stored_size=stored_size,
        message_id=header(message, "message-id"),
        in_reply_to=header(message, "in-reply-to"),
        references=header(message, "references"),
        sender=decode_words(header(message, "from")),
        subject=decode_words(header(message, "subject")),
        unix_seconds=sent,
        envelope_seconds=envelope_seconds(envelope) if sent is None else None,
        text=text,
        attachments=[Attachment(*each) for each in attachments],
    )


def within_caps(mail, caps):
    headers = [mail.message_id, mail.in_reply_to, mail.references, mail.sender, mail.subject]
    headers.append("".join(each.name + each.digest for each in mail.attachments))
    if any(len(value.encode()) > caps.header for value in headers):
        fits = len(mail.message_id.encode()) <= caps.header
        return skipped(SkipReason.header_too_large, mail.message_id if fits else "")
    if len(mail.text.encode()) > caps.text:
        return skipped(SkipReason.text_too_large, mail.message_id)
    return Finding.mail(mail)


def skipped(reason, message_id=""):
    return Finding.skipped(Skip(reason, message_id))


def unreadable(error, message_id=""):
    why = getattr(error, "strerror", None) or type(error).__name__
    return skipped(SkipReason.unreadable(why), message_id)
