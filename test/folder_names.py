#!/usr/bin/env python3
"""Pastes the report's command into a real shell, for folders with awkward names."""
import json
import os
import pathlib
import subprocess

PROGRAM = os.environ["PROGRAM"]
os.mkdir("bin")
os.symlink(PROGRAM, "bin/crosscheck")
os.environ["PATH"] = f"{os.path.abspath('bin')}:{os.environ['PATH']}"
LISTING = {
    "members": [{"name": "a", "writer": "cat", "reader": "exit 7"}],
    "samples": [{"file": "sample"}],
}


def is_reproducible(name):
    suite = pathlib.Path(os.fsdecode(name))
    suite.mkdir()
    (suite / "sample").write_text("1")
    (suite / "suite.json").write_text(json.dumps(LISTING))
    arguments = ["run", b"--out=" + name + b".out", "--", name]
    ran = subprocess.run([PROGRAM, *arguments], capture_output=True)
    assert ran.returncode == 1, (name, ran.stderr)

    command = ran.stdout.decode().partition("To reproduce: ")[2]
    replayed = subprocess.run(["sh", "-c", command.encode()], capture_output=True)
    return replayed.stdout == b"Fails: a's reader exited with 7\n"


names = [b"-draft", "café".encode("latin-1")]

# Every byte that a name can have, at each end, and beside text that does need quotes.
allowed = [bytes([byte]) for byte in range(1, 256) if byte != ord("/")]
names += [byte + b"x" + byte for byte in allowed]
names += [byte + b"\xff'" + byte for byte in allowed if byte.isascii()]

# Stet itself uses this character to stand for a byte that isn't UTF-8.
names += ["\U0010fee9".encode(), "café".encode(), b"./-dotted"]
broken = [name for name in names if not is_reproducible(name)]
assert not broken, broken
