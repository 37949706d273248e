"""Turns encoded headers and MIME bodies into plain text."""
import binascii
import email.errors
import email.header
import email.message
import hashlib
import itertools
import re

import pasted
from charsets import to_text
from html_text import html_to_text

ENCODED_WORD = r"=\?[!->@-~]+\?[bBqQ]\?[ ->@-~]*\?="
ENCODED_WORDS = re.compile(rf"{ENCODED_WORD}(?:\s+{ENCODED_WORD})*")
NOT_BASE64 = re.compile(rb"[^A-Za-z0-9+/]")
FULL_LINE = 40  # Encoders wrap base64 at this many letters or more.
WORD = re.compile(rb"([A-Z][a-z]+){1,2}|[a-z]+|[A-Z]+|\d+")

# What mailers put above a multipart's first boundary. Anything else there may be someone's words.
MIME_NOTICE = re.compile(
    r"This is a (multi-?part|cryptographically signed) message in MIME format\.*"
    r"|This is an OpenPGP/MIME signed message \(RFC \d+ and 3156\)"
    r"|This message is in MIME format\. The first part should be readable text, while the remaining"
    r" parts are likely unreadable without MIME-aware tools\.( Send mail to \S+ for more info\.)?"
    r"|This message is in MIME format\. Since your mail reader does not understand this format, some"
    r" or all of this message may not be legible\."
)


def as_text(parsed):
    """Reads a string from the email parser, which has the bytes above ASCII as surrogates."""
    return to_text(parsed.encode("ascii", "surrogateescape"))


def header(message, name):
    """Returns the first header with this name on one line, or "" if there's none."""
    for key, value in message.raw_items():
        if key.lower() == name:
            return " ".join(header_text(message, value).split())
    return ""


def header_text(message, value):
    """Some mailers wrote headers in the text's charset. ISO 2022 is ASCII with escapes."""
    data = value.encode("utf-8", "surrogateescape")
    is_plain = data.isascii() and b"\x1b" not in data
    return to_text(data, None if is_plain else message.get_content_charset())


def decode_words(value):
    """Decodes a header's =?charset?q?words?=, and leaves any that are broken as they are."""

    def decode(match):
        try:  # One word at a time, since the module's work grows with the square of their number.
            words = [email.header.decode_header(word)[0] for word in re.findall(ENCODED_WORD, match[0])]
        except email.errors.HeaderParseError:
            return match[0]
        return "".join(  # A character may be split between two words.
            to_text(b"".join(data for data, _ in run), charset.partition("*")[0])
            for charset, run in itertools.groupby(words, key=lambda word: word[1])
        )

    return " ".join(ENCODED_WORDS.sub(decode, value).split())


def body(message):
    """Returns a message's text, and a name, a size and a digest for each of its other parts."""
    texts, attachments, trailing = [], [], cut_trailing_text(message)
    add_part(message, texts, attachments)
    add_stray_text(trailing, texts)
    return "\n".join(texts).replace("\r\n", "\n"), attachments


def cut_trailing_text(message):
    """A message that has lost its headers runs into the last part of the one above, if no boundary
    ends that. Cuts it off and returns it, unless that part would show its lines anyway."""
    part, is_version = message, False
    while part.is_multipart() and not part.is_closed():
        is_version = is_version or part.get_content_type() == "multipart/alternative"
        part = part.get_payload()[-1]

    kind, end = part.get_content_type(), part.stored_end()
    cut = pasted.find_in_body(end, end.rfind(b"</") + 1 if kind == "text/html" else 0)
    if cut is None:
        return None

    is_chosen = not is_version or (kind == "text/plain" and end[:cut].strip())
    if is_chosen and kind != "text/html" and (part.is_multipart() or is_text(part)):
        return None
    return part.cut_end(cut)


def add_part(part, texts, attachments):
    add_broken_lines(part, texts)
    add_content(part, texts, attachments)


def add_broken_lines(part, texts):
    if part.broken_lines:
        texts.append(header_text(part, part.broken_lines).removesuffix("\n"))


def add_content(part, texts, attachments):
    kind = part.get_content_type()
    if part.is_multipart():
        add_stray_text(part.preamble, texts)
        if kind == "multipart/alternative":
            add_alternatives(part.get_payload(), texts, attachments)
        else:
            for each in part.get_payload():
                if kind == "message/rfc822":
                    texts.append(forward_heading(each))
                elif kind.startswith("message/"):  # such as a bounce, which says it all in headers
                    texts += [as_text(f"{name}: {value}") for name, value in each.raw_items()]
                add_part(each, texts, attachments)
        add_stray_text(part.epilogue, texts)
        return

    if is_text(part):
        data, unencoded = decode_text(part)
        text = to_text(data, part.get_content_charset())
        texts.append(html_to_text(text) if kind == "text/html" else text)
        if unencoded.strip():
            texts.append(to_text(unencoded, part.get_content_charset()))
    else:
        data = part.get_payload(decode=True) or b""
        attachments.append((attachment_name(part), len(data), hashlib.sha256(data).hexdigest()))


def is_text(part):
    """A multipart only gets here if its boundary is broken, and then it's best shown as it is."""
    is_attached = part.get_content_disposition() == "attachment"
    return not is_attached and part.get_content_type().startswith(("text/", "multipart/"))


def attachment_name(part):
    decoded = email.message.Message()  # The part's own get_filename drops bytes above ASCII.
    for name in ("content-type", "content-disposition"):
        decoded[name] = header(part, name)
    name = decoded.get_filename() or part.get_content_type()
    return decode_words(name.encode("utf-8", "replace").decode())


def is_encoded(part):
    encoding = header(part, "content-transfer-encoding").lower()
    return encoding in ("base64", "quoted-printable") or "uue" in encoding


def decode_text(part):
    """Returns a text part's decoded bytes, and any lines beside them that were never encoded.

    Lists add plain footers to encoded text, which the email module would drop or garble.
    """
    encoding = header(part, "content-transfer-encoding").lower()
    del part["content-transfer-encoding"]
    stored = part.get_payload(decode=True) or b""
    if encoding == "base64":
        return split_base64(stored)
    if "uue" in encoding:
        return split_uuencoded(stored)
    if encoding == "quoted-printable":  # No encoder writes ==, so a row of them is meant as it is.
        return binascii.a2b_qp(re.sub(rb"==+", lambda row: b"=3D" * len(row[0]), stored)), b""
    return stored, b""


def split_base64(stored):
    lines = stored.split(b"\n")
    decoded, pending, done = [], bytearray(), 0
    for at, line in enumerate(lines, 1):
        letters = NOT_BASE64.sub(b"", line)
        unpadded = line.strip().removesuffix(b"=").removesuffix(b"=")
        if len(unpadded) - len(letters) > len(line) // 40:  # A long line may have a stray mark.
            break
        if not pending and is_plain_word(line.strip(), lines[at - 2] if at > 1 else b""):
            break
        pending += letters
        if len(pending) % 4 == 0 or unpadded != line.strip() or at == len(lines):
            try:
                decoded.append(binascii.a2b_base64(pending + b"=="))
            except binascii.Error:
                break
            pending, done = bytearray(), at
    return b"".join(decoded), b"\n".join(lines[done:])


def is_plain_word(word, line_above):
    """Tells a short line such as "Thanks" from base64, which has the same letters."""
    if not 0 < len(word) < FULL_LINE or word.endswith(b"="):
        return False
    is_last_line = len(line_above) >= FULL_LINE and b"=" not in line_above
    if len(word) % 4 == 0 and (is_last_line or not WORD.fullmatch(word)):
        return False

    try:
        text = binascii.a2b_base64(word + b"==").decode()
    except ValueError:
        return True
    is_exact = binascii.b2a_base64(text.encode()).startswith(word)
    return not is_exact or not re.sub(r"[\t\r\n]", "", text).isprintable()


def split_uuencoded(stored):
    lines = stored.split(b"\n")
    try:
        begin = next(at for at, line in enumerate(lines) if line.startswith(b"begin "))
        end = lines.index(b"end", begin)
        decoded = b"".join(binascii.a2b_uu(line) for line in lines[begin + 1 : end] if line)
    except (StopIteration, ValueError):
        return b"", stored
    return decoded, b"\n".join(lines[:begin] + lines[end + 1 :])


def add_stray_text(stray, texts):
    """Keeps text that's outside a multipart's boundaries, which is where many lists put a footer."""
    text = as_text(stray or "")
    if text.strip() and not MIME_NOTICE.fullmatch(" ".join(text.split())):
        texts.append(text)


def add_alternatives(parts, texts, attachments):
    """Takes each different plain text, or else the last other text, and every version's attachments."""
    plain, last = [], []
    for part in parts:
        version = []
        add_broken_lines(part, texts)
        add_content(part, version, attachments)
        if any(text.strip() for text in version):
            last = version
            if part.get_content_type() == "text/plain":
                plain += version
    texts += list(dict.fromkeys(plain)) or last


def forward_heading(message):
    sender, subject = (decode_words(header(message, name)) for name in ("from", "subject"))
    return f"----- Forwarded message -----\nFrom: {sender}\nSubject: {subject}\n"
