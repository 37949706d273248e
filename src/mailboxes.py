"""The Python side of mailboxes.stet: walks a folder, and hands over what's in each of its files."""
from __future__ import annotations

import codecs
import functools
import io
import os
import re

from findings import read_message, skipped, unreadable
from header_lines import PEEK_BYTES, begins_with_headers
from mbox_cuts import cut_mbox
from snapshots import BLOCK_BYTES, Piece, read_one_version
from stet import Caps, Entry, Place, SkipReason

COMPRESSED = (b"\x1f\x8b", b"BZh", b"\xfd7zXZ", b"PK\x03\x04", b"\x28\xb5\x2f\xfd")
ONE_MESSAGE = re.compile(r"(/(cur|new)/[^/]+|(?i:\.eml))$")  # in a Maildir, or saved by itself


class Reader:
    def __init__(self, entries):
        self.entries = entries

    @staticmethod
    def open(folder: str, caps: Caps) -> Reader:
        os.scandir(folder).close()  # A folder that can't be listed is an error, and not a skip.
        return Reader(read_folder(folder, caps))

    def next(self) -> Entry | None:
        return next(self.entries, None)


def read_folder(top, caps):
    """Reads every file by itself, so Maildir and MH folders need no case of their own."""
    folders = [top]
    while folders:
        folder = folders.pop()
        try:
            items = list(os.scandir(folder))
        except OSError as error:
            yield Entry(Place(shown_name(folder, top), 0), unreadable(error))
            continue

        for item in items:
            name = shown_name(item.path, top)
            try:
                if item.is_dir(follow_symlinks=False):
                    folders.append(item.path)
                elif item.is_file(follow_symlinks=False):
                    pieces = read_file(item.path, caps)
                    while pieces:
                        piece = pieces.pop()
                        yield Entry(Place(name, piece.position), piece.finding)
                else:
                    yield Entry(Place(name, 0), skipped(SkipReason.not_a_file))
            except OSError as error:
                yield Entry(Place(name, 0), unreadable(error))


def shown_name(path, top):
    return os.fsencode(os.path.relpath(path, top)).decode("utf-8", "backslashreplace")


def read_file(path, caps):
    with open(path, "rb", buffering=0) as file:
        return read_one_version(file, functools.partial(read_snapshot, path, caps))


def read_snapshot(path, caps, snapshot, first_position):
    """Yields a Piece for each message in an mbox, or in a file of one."""
    file = io.BufferedReader(snapshot, BLOCK_BYTES)
    head = file.read(PEEK_BYTES)
    if head.startswith(COMPRESSED):
        yield Piece(0, 0, skipped(SkipReason.compressed))
        return

    text_start = len(codecs.BOM_UTF8) if head.startswith(codecs.BOM_UTF8) else 0
    if ONE_MESSAGE.search(path) and begins_with_headers(head[text_start:]):
        yield Piece(1, text_start, read_message(file, text_start, snapshot.size, caps, is_mbox=False))
        return

    mbox = cut_mbox(file, text_start, snapshot.size)
    if not mbox.begins_with_mail:
        yield Piece(0, 0, skipped(SkipReason.not_mail))
    for position, (start, stop) in enumerate(mbox.spans, first_position):
        yield Piece(position, start, read_message(file, start, stop, caps, is_mbox=True))
