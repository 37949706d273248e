"""Turns bytes into text. Old mail often lies about its charset, or mixes two of them."""
import codecs
import re

import japanese

# Windows mailers gave the name of each of these to their own superset of it.
SUPERSETS = {
    "big5": "cp950",
    "euc_kr": "cp949",
    "gb2312": "gb18030",
    "gbk": "gb18030",
    "shift_jis": "cp932",
}
WESTERN = {"ascii", "cp1252", "iso8859-1"}
SEVEN_BIT = ("iso2022", "hz", "utf-7")  # Any text in these is valid UTF-8 too, but isn't meant as that.
KOREAN = b"\x1b$)C"  # ISO-2022-KR has this once, above all its lines.
NOT_CHARSETS = {"idna", "punycode", "raw-unicode-escape", "unicode-escape"}  # Two can take hours.
MISREAD = re.compile(r"[\ufffd\uf8f0-\uf8f3\ud800-\udfff]")  # what codecs make of a wrong byte
# An ISO 2022 codec lets through an escape or a shift that it doesn't know, and misreads what follows.
SWITCH = re.compile(r"[\x0e\x1b]")


def to_text(data, charset=None):
    """Tries the declared charset and then UTF-8, on all of the text or else on each line."""
    codec = codec_for(charset or "")
    is_seven_bit = codec and codec.startswith(SEVEN_BIT)
    text = fitting_text(data, [codec] if is_seven_bit else [codec, "utf-8"])
    if text is not None:
        return text
    if codec and codec.startswith(("utf-16", "utf-32")):  # These can't be split at the byte for LF.
        return data.decode(codec, "replace")

    lines = japanese.split_lines(data) if is_japanese(codec) else data.split(b"\n")
    if not codec and not is_mostly_utf8(lines):
        return data.decode("cp1252", "replace")
    return "\n".join(line_text(line, codec or "utf-8") for line in lines)


def codec_for(charset):
    """Returns None for an unknown charset, and for the Western ones that mailers put on anything."""
    try:
        name = codecs.lookup(charset.removeprefix("x-").replace("windows-", "cp")).name
        "".encode(name)  # This refuses those that aren't for text.
    except (LookupError, ValueError):
        return None
    return None if name in WESTERN | NOT_CHARSETS else SUPERSETS.get(name, name)


def is_japanese(codec):
    return codec and codec.startswith("iso2022_jp")


def fitting_text(data, names):
    for name in filter(None, names):
        try:
            text = data.decode(name)
        except ValueError:
            continue
        if name.startswith("iso2022") and SWITCH.search(text):
            continue
        if name == "utf-8" or not MISREAD.search(text):
            return text
    return None


def is_mostly_utf8(lines):
    """One line of Windows-1252 among many may be valid UTF-8 by chance."""
    fits = [fitting_text(line, ["utf-8"]) is not None for line in lines if not line.isascii()]
    return sum(fits) * 2 >= len(fits)


def line_text(line, codec):
    """A line that mostly fits loses just the bytes that don't. Windows-1252 reads any other."""
    if is_japanese(codec):
        as_utf8 = line.decode("utf-8", "ignore")
        if SWITCH.search(as_utf8) or not as_utf8.isascii():
            return fitting_text(line, [codec]) or japanese.line_text(line)
    if codec == "iso2022_kr" and b"\x0e" in line:
        return (KOREAN + line).decode(codec, "replace")

    text = fitting_text(line, [codec, "utf-8"])
    if text is not None:
        return text

    text, misread = MISREAD.subn("\ufffd", line.decode(codec, "replace"))
    beyond_ascii = len(text) - len(text.encode("ascii", "ignore"))
    return text if misread * 2 < beyond_ascii else line.decode("cp1252", "replace")
