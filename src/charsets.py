"""Turns bytes into text. Old mail often lies about its charset, or mixes two of them."""
import codecs
import functools
import re

import japanese

# Windows mailers gave the name of each of these to their own superset of it.
SUPERSETS = {
    "big5": "cp950",
    "euc_kr": "cp949",
    "gb2312": "gb18030",
    "gbk": "gb18030",
    "shift_jis": "cp932",
}
WESTERN = {"ascii", "cp1252", "iso8859-1"}
NOT_CHARSETS = {"idna", "punycode", "raw-unicode-escape", "unicode-escape"}  # Two can take hours.
MISREAD = re.compile(r"[\ufffd\uf8f0-\uf8f3\ud800-\udfff]")  # what codecs make of a wrong byte
# An ISO 2022 codec lets through an escape or a shift that it doesn't know, and misreads what follows.
SWITCH = re.compile(r"[\x0e\x1b]")


def to_text(data, charset=None):
    return decoder_for(charset or "").text(data)


@functools.lru_cache
def decoder_for(charset):
    codec = codec_for(charset)
    if not codec:
        return Undeclared("utf-8")
    return next((kind for prefix, kind in FAMILIES.items() if codec.startswith(prefix)), Decoder)(codec)


def codec_for(charset):
    """Returns None for an unknown charset, and for the Western ones that mailers put on anything."""
    try:
        name = codecs.lookup(charset.removeprefix("x-").replace("windows-", "cp")).name
        "".encode(name)  # This refuses those that aren't for text.
    except (LookupError, ValueError):
        return None
    return None if name in WESTERN | NOT_CHARSETS else SUPERSETS.get(name, name)


def decoded(data, codec):
    try:
        return data.decode(codec)
    except ValueError:
        return None


class Decoder:
    """Tries its codec and then UTF-8, on all of a text or else on each line. The classes below change
    those steps for the charsets that need it."""

    def __init__(self, codec):
        self.codec = codec

    def text(self, data):
        text = self.whole_text(data)
        return self.damaged_text(data) if text is None else text

    def fitting_text(self, data):
        """Returns None unless all of it is in this charset. UTF-8 refuses each wrong byte by itself."""
        text = decoded(data, self.codec)
        return None if text and self.codec != "utf-8" and MISREAD.search(text) else text

    def fitting_or_utf8(self, data):
        text = self.fitting_text(data)
        return decoded(data, "utf-8") if text is None else text

    def whole_text(self, data):
        return self.fitting_or_utf8(data)

    def damaged_text(self, data):
        return "\n".join(map(self.line_text, data.split(b"\n")))

    def line_text(self, line):
        """A line that mostly fits loses just the bytes that don't. Windows-1252 reads any other."""
        text = self.fitting_or_utf8(line)
        if text is not None:
            return text

        text, misread = MISREAD.subn("\ufffd", line.decode(self.codec, "replace"))
        beyond_ascii = len(text) - len(text.encode("ascii", "ignore"))
        return text if misread * 2 < beyond_ascii else line.decode("cp1252", "replace")


class Undeclared(Decoder):
    def damaged_text(self, data):
        """One line of Windows-1252 among many may be valid UTF-8 by chance, so most have to be."""
        fits = [decoded(line, "utf-8") is not None for line in data.split(b"\n") if not line.isascii()]
        is_mostly_utf8 = sum(fits) * 2 >= len(fits)
        return super().damaged_text(data) if is_mostly_utf8 else data.decode("cp1252", "replace")


class Wide(Decoder):
    def damaged_text(self, data):
        """It can't be split at the byte for LF."""
        return data.decode(self.codec, "replace")


class SevenBit(Decoder):
    def whole_text(self, data):
        """Any such text is valid UTF-8 too, but isn't meant as that."""
        return self.fitting_text(data)


class Iso2022(SevenBit):
    def fitting_text(self, data):
        text = super().fitting_text(data)
        return None if text and SWITCH.search(text) else text


class Japanese(Iso2022):
    def damaged_text(self, data):
        return "\n".join(map(self.line_text, japanese.split_lines(data)))

    def line_text(self, line):
        """A line with no escape, shift or UTF-8 in it may be a footer in Windows-1252."""
        as_utf8 = line.decode("utf-8", "ignore")
        if as_utf8.isascii() and not SWITCH.search(as_utf8):
            return super().line_text(line)
        return self.fitting_text(line) or japanese.read_by_character(line)


class Korean(Iso2022):
    ESCAPE = b"\x1b$)C"  # A text has this once, above all its lines.
    SHIFT = b"\x0e"  # This starts each run of Korean.

    def line_text(self, line):
        if self.SHIFT not in line:
            return super().line_text(line)
        return (self.ESCAPE + line).decode(self.codec, "replace")


# The decoder for the codecs whose names begin in each way.
FAMILIES = {
    "hz": SevenBit,
    "iso2022_jp": Japanese,
    "iso2022_kr": Korean,
    "utf-7": SevenBit,
    "utf-16": Wide,
    "utf-32": Wide,
}
