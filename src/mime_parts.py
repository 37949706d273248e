"""Parses a stored message into its headers and MIME parts."""
import email.message
import email.parser

MAX_DEPTH = 100  # how deep MIME parts may nest
MAX_PARAMETERS, MAX_PARAMETER_BYTES = 200, 8 << 10  # in a Content-Type or a Content-Disposition


class TooComplex(Exception):
    """Its text goes in the report."""


class Part(email.message.Message):
    """Refuses what no mailer writes, and the email module would take hours over."""

    depth = 0

    def attach(self, payload):
        payload.depth = self.depth + 1
        if payload.depth > MAX_DEPTH:
            raise TooComplex(f"its parts are nested over {MAX_DEPTH} deep")
        super().attach(payload)

    def get_param(self, param, failobj=None, header="content-type", unquote=True):
        value = str(self.get(header, ""))
        if len(value) > MAX_PARAMETER_BYTES or value.count(";") > MAX_PARAMETERS:
            raise TooComplex(f"its {header} header is too long")
        return super().get_param(param, failobj, header, unquote)


def parse(stored):
    """The parser drops all that follows the end of a multipart which never began. So a message
    that has one is read again, as if that part had named no boundary."""
    message = email.parser.BytesParser(Part).parsebytes(stored)
    multiparts = [part for part in message.walk() if part.get_content_maintype() == "multipart"]
    opened = {part.get_boundary() for part in multiparts if part.is_multipart()}
    unopened = {part.get_boundary() for part in multiparts} - opened - {None}
    if not unopened:
        return message

    class Unbounded(Part):
        def get_boundary(self, failobj=None):
            boundary = super().get_boundary(failobj)
            return failobj if boundary in unopened else boundary

    return email.parser.BytesParser(Unbounded).parsebytes(stored)
