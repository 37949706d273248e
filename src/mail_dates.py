"""Reads the dates in Date headers and envelopes. The email module misreads PM and many zones, so
those are respelled first."""
import email.utils
import re
from datetime import datetime, timedelta, timezone

ZONE_HOURS = {
    name: hours
    for hours, names in {
        -8: "PST",
        -7: "MST PDT",
        -6: "CST MDT",
        -5: "CDT EST",
        -4: "AST EDT",
        -3: "ADT",
        0: "GMT UT UTC WET",
        1: "BST CET MET MEZ WEST",
        2: "CEST EET MEST MESZ",
        3: "EEST",
        9: "JST KST",
        10: "AEST",
        11: "AEDT",
        12: "NZST",
        13: "NZDT",
    }.items()
    for name in names.split()
}
TIME = re.compile(r"\b(?P<hour>\d\d?)(?P<minutes>(:\d\d?){1,2})( ?(?P<half>[AP])\.?M\b\.?)?")
ZONE = re.compile(
    r"(?P<year> \d{4})? ?\(?((GMT|UTC?)? ?(?P<sign>[-+])(?P<hours>\d\d?):?(?P<minutes>\d\d)?"
    rf"|(?P<name>{'|'.join(ZONE_HOURS)})(?P<summer> DST)?)\b\)?( ?\([^()]*\))?"
)
ENVELOPE_DATES = [
    # As in "Mar  1 10:00:00 2004". A zone before the year is part of `time`, and one after it is `rest`.
    re.compile(
        r"\s(?P<month>[A-Za-z]{3})\s+(?P<day>\d\d?)\s+(?P<time>\d\d?:\S+(\s+\S+){0,3}?)"
        r"\s+(?P<year>\d{2,4})\b(?P<rest>.*)"
    ),
    # As in "1 Mar 2004 10:00:00".
    re.compile(
        r"\s(?P<day>\d\d?)\s+(?P<month>[A-Za-z]{3})\s+(?P<year>\d{2,4})\s+(?P<time>\d\d?:\S+)(?P<rest>.*)"
    ),
]
FIRST_ENVELOPE_YEAR = 1971  # Exporters write 1965 or 1970 when they don't know.


def unix_seconds(date):
    """A date with no zone is taken as UTC, and not as this machine's time."""
    try:
        year, month, day, hour, minute, second, *_, offset = email.utils.parsedate_tz(respelled(date))
        year += 1900 if year < 1000 else 0  # Some mailers wrote the year 2001 as 101.
        moment = datetime(year, month, day, hour, minute, tzinfo=timezone.utc)
        moment += timedelta(seconds=second - (offset or 0))  # It fails past the year 9999.
    except (TypeError, ValueError, IndexError, OverflowError):
        return None
    if not 0 <= second <= 60 or abs(offset or 0) >= 24 * 3600:
        return None
    return int(moment.timestamp())


def envelope_seconds(envelope):
    """Puts an envelope's date in the order of a Date, so that its zone is read in the same way."""
    found = next(filter(None, (pattern.search(envelope) for pattern in ENVELOPE_DATES)), None)
    if not found:
        return None

    year = int(found["year"])
    if len(found["year"]) < 4:  # The email module would take 65 for 2065, and 0001 for 2001.
        year += 2000 if year < 50 else 1900
    if year < FIRST_ENVELOPE_YEAR:
        return None
    time_and_zone = " ".join(f"{found['time']} {found['rest']}".split())
    return unix_seconds(f"{found['day']} {found['month']} {year} {time_and_zone}")


def respelled(date):
    """Returns the date with a 24-hour clock, and with its zone spelled as in +0100."""
    time = TIME.search(date.upper())
    if not time:
        return date

    before, after, hour = time.string[: time.start()], time.string[time.end() :], int(time["hour"])
    if time["half"] and hour <= 12:
        hour = hour % 12 + (12 if time["half"] == "P" else 0)
    if zone := ZONE.match(after):
        after = f"{zone['year'] or ''} {offset_text(zone)} {after[zone.end() :]}"
    return f"{before}{hour}{time['minutes']}{after or ' +0000'}"


def offset_text(zone):
    if zone["name"]:
        return f"{ZONE_HOURS[zone['name']] + (1 if zone['summer'] else 0):+03}00"
    return f"{zone['sign']}{zone['hours']:0>2}{zone['minutes'] or '00'}"
