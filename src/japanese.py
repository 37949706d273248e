"""Reads ISO-2022-JP a character at a time, for text that Python's codec refuses or misreads.

Such text is made of runs, each after an escape that names its set of characters.
"""
import itertools
import re

ASCII, KANA, KANJI = b"\x1b(B", b"\x1b(I", (b"\x1b$@", b"\x1b$B")
CODECS = ["iso2022_jp_ext", "iso2022_jp_2", "iso2022_jp_3", "iso2022_jp_2004"]  # Each knows some sets.
ESCAPE = re.compile(rb"(?:\x1b&@)?(\x1b(?:\$?\([@-Z]|\$[@AB]))")
SHIFTED = re.compile(rb"\x0e([!-~]++)\x0f")  # Windows' other way to write half-width kana
# A stray byte may stand for half of a pair, and then it takes the other half with it.
PAIR = re.compile(rb"[!-~]{2}|[!-~]?[\x1b\x7f-\xff]++(?:[!-~](?=(?:[!-~]{2})*+(?![!-~])))?|.")


def split_lines(data):
    """Where a run goes on to the next line, that line is given the run's escape."""
    first, *pieces = ESCAPE.split(data)
    escapes, runs, marked = pieces[::2], pieces[1::2], [first]
    for escape, run, next_escape in itertools.zip_longest(escapes, runs, escapes[1:]):
        is_closed = next_escape not in (None, escape)  # Only a change to another set closes a run.
        if escape == ASCII:
            breaks = 0
        elif is_closed:
            breaks = run.count(b"\n")
        else:
            breaks = readable_breaks(escape, run)
        marked += [escape, run.replace(b"\n", b"\n" + escape, breaks)]
    return b"".join(marked).split(b"\n")


def readable_breaks(escape, run):
    """A run that's never closed may have a footer below it, so it only goes on while it can be read."""
    for at, line in enumerate(run.split(b"\n")):
        if "\ufffd" in run_text(escape, line):
            return max(at - 1, 0)
    return run.count(b"\n")


def read_by_character(line):
    pieces = [ASCII, *ESCAPE.split(line)]
    return "".join(map(run_text, pieces[::2], pieces[1::2]))


def run_text(escape, run):
    return "".join(map(unshifted_text, itertools.cycle([escape, KANA]), SHIFTED.split(run)))


def unshifted_text(escape, run):
    if escape == KANA:
        return "".join(character(escape, bytes([byte])) for byte in run)
    if b"$" in escape:
        return "".join(character(escape, pair) for pair in PAIR.findall(run))
    text = run.decode("utf-8", "replace")
    return text.replace("\\", "¥").replace("~", "‾") if escape == b"\x1b(J" else text


def character(escape, data):
    for stored, codec in readings(escape, data):
        try:
            return stored.decode(codec)
        except ValueError:
            continue
    return "\ufffd"


def readings(escape, data):
    if data.isspace() or min(data) >= 0x80:
        yield data, "utf-8"
    elif 0x21 <= min(data) and max(data) <= 0x7E:
        yield from ((escape + data, codec) for codec in CODECS)
        if escape in KANJI and len(data) == 2:  # Windows added characters of its own, such as ①.
            yield as_shift_jis(*data), "cp932"


def as_shift_jis(row, cell):
    """Both charsets number one table, which has 94 rows of 94 cells. ISO 2022 counts each from 0x21.

    Shift JIS has a lead byte for each two rows. Those run from 0x81 to 0x9F, and go on from 0xE0, above
    the half-width kana. Its trail bytes start at 0x40, and leave out 0x7F, which is DEL.
    """
    two_rows, place = divmod((row - 0x21) * 94 + (cell - 0x21), 2 * 94)
    lead, trail = 0x81 + two_rows, 0x40 + place
    if lead > 0x9F:
        lead += 0xE0 - 0xA0
    if trail >= 0x7F:
        trail += 1
    return bytes([lead, trail])
