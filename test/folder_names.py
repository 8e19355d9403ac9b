#!/usr/bin/env python3
"""Pastes the report's command into a real shell, for folders with awkward names."""
import os
import subprocess

from harness import PROGRAM, TOP, Member, Sample, check, crosscheck, make_suite

(TOP / "bin").mkdir()
(TOP / "bin/crosscheck").symlink_to(PROGRAM)
os.environ["PATH"] = f"{TOP / 'bin'}:{os.environ['PATH']}"


def is_reproducible(name):
    make_suite([Member("a", reader="exit 7")], [Sample("sample", "1")], os.fsdecode(name))
    ran = crosscheck("run", b"--out=" + name + b".out", "--", name)
    assert ran.exit_code == 1, (name, ran.stderr)

    command = ran.stdout.partition("To reproduce: ")[2]
    replayed = subprocess.run(["sh", "-c", command.encode()], capture_output=True)
    return replayed.stdout == b"Fails: a's reader exited with 7\n"


@check
def the_command_works_whatever_the_folders_are_called():
    names = [b"-draft", "café".encode("latin-1")]

    # Every byte that a name can have, at each end, and beside text that does need quotes.
    allowed = [bytes([byte]) for byte in range(1, 256) if byte != ord("/")]
    names += [byte + b"x" + byte for byte in allowed]
    names += [byte + b"\xff'" + byte for byte in allowed if byte.isascii()]

    # Stet itself uses this character to stand for a byte that isn't UTF-8.
    names += ["\U0010fee9".encode(), "café".encode(), b"./-dotted"]
    broken = [name for name in names if not is_reproducible(name)]
    assert not broken, broken
