"""Parses a stored message into its headers and MIME parts."""
import email.errors
import email.feedparser
import email.message

from header_lines import SOUGHT_IN_MESSAGE, SOUGHT_IN_PART, names, split_headers
from mail_lines import with_lf
from mime_text import decode_text, is_encoded

ENCODED_MESSAGE = "application/x-encoded-message"
MAX_DEPTH = 100  # how deep MIME parts may nest
MAX_PARAMETERS, MAX_PARAMETER_BYTES = 200, 8 << 10  # in a Content-Type or a Content-Disposition


class TooComplex(Exception):
    """Its text goes in the report."""


class Part(email.message.Message):
    """Refuses what no mailer writes, and the email module would take hours over."""

    depth = 0
    broken_lines = ""  # those among its headers

    def attach(self, payload):
        payload.depth = self.depth + 1
        if payload.depth > MAX_DEPTH:
            raise TooComplex(f"its parts are nested over {MAX_DEPTH} deep")
        super().attach(payload)

    def get_param(self, param, failobj=None, header="content-type", unquote=True):
        value = str(self.get(header, ""))
        if len(value) > MAX_PARAMETER_BYTES or value.count(";") > MAX_PARAMETERS:
            raise TooComplex(f"its {header} header is too long")
        return super().get_param(param, failobj, header, unquote)

    def get_content_type(self):
        """The parser would look for a forward's headers in its encoded lines, so this hides its type
        until it has been decoded."""
        kind = super().get_content_type()
        return ENCODED_MESSAGE if kind.startswith("message/") and is_encoded(self) else kind

    def is_closed(self):
        """Whether a boundary marks where its last part ends."""
        is_cut = any(isinstance(each, email.errors.CloseBoundaryNotFoundDefect) for each in self.defects)
        return self.get_content_maintype() == "multipart" and not is_cut

    def stored_end(self):
        """Returns what's below its parts, or all of its body if it has none, without decoding it."""
        return as_stored((self.epilogue or "") if self.is_multipart() else self._payload)

    def cut_end(self, at):
        """Removes and returns what's from this offset on in `stored_end`."""
        end = as_parsed(self.stored_end())
        if self.is_multipart():
            self.epilogue = end[:at]
        else:
            self._payload = end[:at]
        return end[at:]


class Parser(email.feedparser.FeedParser):
    """The email module stops reading headers at most broken lines, and silently drops the rest.
    It has no public way to change that, so this overrides one of its steps."""

    def __init__(self, kind, depth=0):
        def new_part(policy):
            part = kind(policy)
            part.depth = depth  # until it's attached to another
            return part

        super().__init__(new_part)

    def read(self, stored):
        self._input.push(as_parsed(stored))  # With no `feed`, it never has to wait for more.
        return self.close()

    def _parse_headers(self, lines):
        """Is given the lines that the module takes for a part's headers. It has either consumed the
        blank line below them, or stopped at a broken one and noted a defect."""
        if self._cur.defects and not self.has_all_sought(lines):
            lines = self.sort_out(*self.read_to_blank(lines))
        elif would_drop_any(lines):
            lines = self.sort_out(lines, [] if self._cur.defects else ["\n"])
        super()._parse_headers(lines)

    def has_all_sought(self, lines):
        """If a part has its type, what's below isn't read ahead, which each level would do again.
        But a forward's References may go on there."""
        seen = names(map(as_stored, lines))
        return self._cur.depth and SOUGHT_IN_PART <= seen and b"references" not in seen

    def read_to_blank(self, lines):
        """Returns all the lines above the first blank one, and that one unless the part ends first."""
        for line in self._input:
            if line[0] in "\r\n":
                return lines, [line]
            lines.append(line)
        return lines, []

    def sort_out(self, lines, blank):
        """Returns the headers among these lines, and puts the others where they'll be shown."""
        sought = SOUGHT_IN_PART if self._cur.depth else SOUGHT_IN_MESSAGE
        split = split_headers([as_stored(line) for line in lines], sought)
        self._cur.broken_lines = as_parsed(b"".join(split.broken))
        if split.text:
            for line in reversed([*map(as_parsed, split.text), *blank]):
                self._input.unreadline(line)
        return [as_parsed(line) for line in split.headers]


def would_drop_any(lines):
    """It takes an ID such as <1:2@x> for a header of its own."""
    return lines and (lines[0][0] in " \t" or any(line.startswith((":", "From ", "<")) for line in lines))


def as_parsed(data):
    return data.decode("ascii", "surrogateescape")


def as_stored(parsed):
    return parsed.encode("ascii", "surrogateescape")


def parse_headers(stored):
    parser = Parser(Part)
    parser._set_headersonly()
    return parser.read(stored)


def parse(stored):
    message = parse_parts(stored, depth=0)
    for part in message.walk():  # This goes on into each forward that it decodes.
        if part.get_content_type() == ENCODED_MESSAGE:
            decode_forward(part)
    return message


def decode_forward(part):
    """Gives an encoded message/* part the contents that it would have had unencoded."""
    stored = part.stored_end()
    data, unencoded = decode_text(part)
    if not data:  # An archiver may have decoded it, and left the header.
        data, unencoded = stored, b""

    is_status = part.get_content_type() == "message/delivery-status"  # The rest are parsed alike.
    heading = b"Content-Type: message/%b\n\n" % (b"delivery-status" if is_status else b"rfc822")
    part.set_payload(parse_parts(heading + with_lf(data), part.depth).get_payload())
    part.epilogue = as_parsed(unencoded)


def parse_parts(stored, depth):
    """The parser drops all that follows the end of a multipart which never began. So a message
    that has one is read again, as if that part had named no boundary."""
    message = Parser(Part, depth).read(stored)
    multiparts = [part for part in message.walk() if part.get_content_maintype() == "multipart"]
    opened = {part.get_boundary() for part in multiparts if part.is_multipart()}
    unopened = {part.get_boundary() for part in multiparts} - opened - {None}
    if not unopened:
        return message

    class Unbounded(Part):
        def get_boundary(self, failobj=None):
            boundary = super().get_boundary(failobj)
            return failobj if boundary in unopened else boundary

    return Parser(Unbounded, depth).read(stored)
