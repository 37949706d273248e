"""What the scripts here share: a message as an mbox stores it, and a run of the built program."""
import os
import pathlib
import subprocess
import time


def mail(headers, text, arrived="Mon Mar  1 10:00:00 2004"):
    return f"From a@example.org {arrived}\n{headers}\n\n{text}\n"


def mend(name, files, expected_code, timeout=None):
    folder = pathlib.Path(name)
    folder.mkdir()
    for file, mails in files.items():
        (folder / file).write_text("".join(mails))
    started = time.monotonic()
    code = subprocess.run([os.environ["PROGRAM"], name, f"{name}-out"], timeout=timeout).returncode
    print(f"{name}: {time.monotonic() - started:.1f} s")
    assert code == expected_code, code
    return [pathlib.Path(f"{name}-out/{file}.txt").read_text() for file in ("threads", "report")]
