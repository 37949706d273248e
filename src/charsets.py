"""Turns bytes into text. Old mail often lies about its charset, or mixes two of them."""
import codecs
import re

# Windows mailers gave the name of each of these to their own superset of it.
SUPERSETS = {
    "big5": "cp950",
    "euc_kr": "cp949",
    "gb2312": "gb18030",
    "gbk": "gb18030",
    "shift_jis": "cp932",
}
WESTERN = {"ascii", "cp1252", "iso8859-1"}
NOT_CHARSETS = {"idna", "punycode", "raw-unicode-escape", "unicode-escape"}  # Two can take hours.
MISREAD = re.compile(r"[\ufffd\uf8f0-\uf8f3\ud800-\udfff]")  # what codecs make of a wrong byte


def to_text(data, charset=None):
    """Tries the declared charset and then UTF-8, on all of the text or else on each line."""
    codec = codec_for(charset or "")
    text = fitting_text(data, codec)
    if text is not None:
        return text
    if codec and codec.startswith(("utf-16", "utf-32")):  # These can't be split at the byte for LF.
        return data.decode(codec, "replace")

    lines = data.split(b"\n")
    if not codec and not is_mostly_utf8(lines):
        return data.decode("cp1252", "replace")
    return "\n".join(line_text(line, codec or "utf-8") for line in lines)


def codec_for(charset):
    """Returns None for an unknown charset, and for the Western ones that mailers put on anything."""
    try:
        name = codecs.lookup(charset.removeprefix("x-").replace("windows-", "cp")).name
        "".encode(name)  # This refuses those that aren't for text.
    except (LookupError, ValueError):
        return None
    return None if name in WESTERN | NOT_CHARSETS else SUPERSETS.get(name, name)


def fitting_text(data, codec=None):
    for name in [codec, "utf-8"] if codec else ["utf-8"]:
        try:
            text = data.decode(name)
        except ValueError:
            continue
        if name == "utf-8" or not MISREAD.search(text):
            return text
    return None


def is_mostly_utf8(lines):
    """One line of Windows-1252 among many may be valid UTF-8 by chance."""
    fits = [fitting_text(line) is not None for line in lines if not line.isascii()]
    return sum(fits) * 2 >= len(fits)


def line_text(line, codec):
    """A line that mostly fits loses just the bytes that don't. Windows-1252 reads any other."""
    text = fitting_text(line, codec)
    if text is not None:
        return text

    text, misread = MISREAD.subn("\ufffd", line.decode(codec, "replace"))
    beyond_ascii = len(text) - len(text.encode("ascii", "ignore"))
    return text if misread * 2 < beyond_ascii else line.decode("cp1252", "replace")
