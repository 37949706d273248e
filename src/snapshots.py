"""Reads a file that another program may be changing."""
import io
import os
import pickle
from typing import NamedTuple

BLOCK_BYTES = 64 << 10


class Changed(OSError):
    strerror = "it was cut or rewritten during the run"


class Piece(NamedTuple):
    position: int  # counts a file's messages from 1, and is 0 for the file as a whole
    offset: int  # where it starts in its snapshot
    finding: object


def read_one_version(file, read):
    """Returns a Pile of all that's in one version of a file, or fails if it's cut or rewritten meanwhile.

    `read` is given a Snapshot and the position of its first message, and yields its Pieces.
    """
    old, pieces = Snapshot(file), Pile()
    pieces.extend(read(old, 1))
    if old.has_grown():
        read_growth(file, read, pieces)
    old.check()
    return pieces


def read_growth(file, read, pieces):
    """The last message may have been half written, so this reads on from its start. It does that
    just once, since a busy list may never stop."""
    old_count, last = len(pieces), pieces.pop()
    # With nothing above it, even what kind of file it is may have been unclear.
    offset, position = (last.offset, last.position) if pieces else (0, 1)

    rest = Snapshot(file, offset)
    pieces.extend(read(rest, position))
    if rest.has_grown() and len(pieces) > old_count:
        pieces.pop()  # It's new, and may be half written too.
    rest.check()


class Pile:
    """Holds a file's Pieces until it's known not to have changed. They're packed in one block,
    since Python wouldn't give back the memory of many small ones as they're handed over."""

    def __init__(self):
        self.packed, self.starts = bytearray(), []

    def __len__(self):
        return len(self.starts)

    def extend(self, pieces):
        for piece in pieces:
            self.starts.append(len(self.packed))
            self.packed += pickle.dumps(tuple(piece))

    def pop(self):
        start = self.starts.pop()
        piece = Piece(*pickle.loads(self.packed[start:]))
        del self.packed[start:]
        return piece


class Snapshot(io.RawIOBase):
    """What an open file has from `start` to its present end, whatever is added after that.

    It keeps a hash of each block, and no copy. So a read gives the same bytes as before, or fails.
    """

    def __init__(self, file, start=0):
        self.descriptor, self.start, self.at, self.hashes = file.fileno(), start, 0, {}
        self.size = self.size_now()
        if self.size < 0:
            raise Changed()

    def size_now(self):
        return os.fstat(self.descriptor).st_size - self.start

    def has_grown(self):
        return self.size_now() > self.size

    def check(self):
        """Fails unless the file still has all that was read from it."""
        for number in self.hashes:
            self.block(number)

    def block(self, number):
        offset = number * BLOCK_BYTES
        size = min(BLOCK_BYTES, self.size - offset)
        data = os.pread(self.descriptor, size, self.start + offset)
        if len(data) < size or self.hashes.setdefault(number, hash(data)) != hash(data):
            raise Changed()
        return data

    def readinto(self, buffer):
        if self.at >= self.size:
            return 0
        number, skip = divmod(self.at, BLOCK_BYTES)
        data = self.block(number)[skip : skip + len(buffer)]
        buffer[: len(data)] = data
        self.at += len(data)
        return len(data)

    def seek(self, offset, whence=os.SEEK_SET):
        self.at = offset + (0, self.at, self.size)[whence]
        return self.at

    def tell(self):
        return self.at

    def readable(self):
        return True

    def seekable(self):
        return True
