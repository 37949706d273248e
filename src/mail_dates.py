"""Reads Date headers. The email module misreads PM and many zones, so those are respelled first."""
import email.utils
import re
from datetime import datetime, timezone

ZONE_HOURS = {
    name: hours
    for hours, names in {
        -8: "PST",
        -7: "MST PDT",
        -6: "CST MDT",
        -5: "CDT EST",
        -4: "AST EDT",
        -3: "ADT",
        0: "GMT UT UTC WET",
        1: "BST CET MET MEZ WEST",
        2: "CEST EET MEST MESZ",
        3: "EEST",
        9: "JST KST",
        10: "AEST",
        11: "AEDT",
        12: "NZST",
        13: "NZDT",
    }.items()
    for name in names.split()
}
TIME = re.compile(r"\b(?P<hour>\d\d?)(?P<minutes>(:\d\d?){1,2})( ?(?P<half>[AP])\.?M\b\.?)?")
ZONE = re.compile(
    r"(?P<year> \d{4})? ?\(?((GMT|UTC?)? ?(?P<sign>[-+])(?P<hours>\d\d?):?(?P<minutes>\d\d)?"
    rf"|(?P<name>{'|'.join(ZONE_HOURS)})(?P<summer> DST)?)\b\)?( ?\([^()]*\))?"
)


def unix_seconds(date):
    """A date with no zone is taken as UTC, and not as this machine's time."""
    try:
        year, month, day, hour, minute, second, *_, offset = email.utils.parsedate_tz(respelled(date))
        year += 1900 if year < 1000 else 0  # Some mailers wrote the year 2001 as 101.
        moment = datetime(year, month, day, hour, minute, tzinfo=timezone.utc)
    except (TypeError, ValueError, IndexError, OverflowError):
        return None
    if not 0 <= second <= 60 or abs(offset or 0) >= 24 * 3600:
        return None
    return int(moment.timestamp()) + second - (offset or 0)


def respelled(date):
    """Returns the date with a 24-hour clock, and with its zone spelled as in +0100."""
    time = TIME.search(date.upper())
    if not time:
        return date

    before, after, hour = time.string[: time.start()], time.string[time.end() :], int(time["hour"])
    if time["half"] and hour <= 12:
        hour = hour % 12 + (12 if time["half"] == "P" else 0)
    if zone := ZONE.match(after):
        after = f"{zone['year'] or ''} {offset_text(zone)} {after[zone.end() :]}"
    return f"{before}{hour}{time['minutes']}{after or ' +0000'}"


def offset_text(zone):
    if zone["name"]:
        return f"{ZONE_HOURS[zone['name']] + (1 if zone['summer'] else 0):+03}00"
    return f"{zone['sign']}{zone['hours']:0>2}{zone['minutes'] or '00'}"
