"""Reads a file that another program may be changing."""
import io
import os

BLOCK_BYTES = 64 << 10


class Changed(OSError):
    strerror = "it was cut or rewritten during the run"


class Snapshot(io.RawIOBase):
    """What an open file has from `start` to its present end, whatever is added after that.

    It keeps a hash of each block, and no copy. So a read gives the same bytes as before, or fails.
    """

    def __init__(self, file, start=0):
        self.descriptor, self.start, self.at, self.hashes = file.fileno(), start, 0, {}
        self.size = self.size_now()
        if self.size < 0:
            raise Changed()

    def size_now(self):
        return os.fstat(self.descriptor).st_size - self.start

    def has_grown(self):
        return self.size_now() > self.size

    def check(self):
        """Fails unless the file still has all that was read from it."""
        for number in self.hashes:
            self.block(number)

    def block(self, number):
        offset = number * BLOCK_BYTES
        size = min(BLOCK_BYTES, self.size - offset)
        data = os.pread(self.descriptor, size, self.start + offset)
        if len(data) < size or self.hashes.setdefault(number, hash(data)) != hash(data):
            raise Changed()
        return data

    def readinto(self, buffer):
        if self.at >= self.size:
            return 0
        number, skip = divmod(self.at, BLOCK_BYTES)
        data = self.block(number)[skip : skip + len(buffer)]
        buffer[: len(data)] = data
        self.at += len(data)
        return len(data)

    def seek(self, offset, whence=os.SEEK_SET):
        self.at = offset + (0, self.at, self.size)[whence]
        return self.at

    def tell(self):
        return self.at

    def readable(self):
        return True

    def seekable(self):
        return True
