#!/usr/bin/env python3
"""Shrinks examples of real commands, and compares all that's printed."""
import json
import os
import pathlib
import subprocess
import tempfile

# Writers put their member's name on the first line, and readers take it off again.
PLAIN = "read w; cat"
STOPPED = "Stopped at the limit on tries, so it may shrink further\n"


def reads(cases):
    return f"read w; x=$(cat); case $x in {cases} esac; printf '%s\\n' \"$x\""


def members(*readers):
    return [(f"echo {name}; cat", reader) for name, reader in zip("abc", readers)]


def make(commands, sample, writer="a", reader="b", **settings):
    """Returns a folder with a suite, and with an example called found."""
    folder = pathlib.Path(tempfile.mkdtemp(dir="."))
    listing = {
        "members": [{"name": n, "writer": w, "reader": r} for n, (w, r) in zip("abc", commands)],
        "samples": [{"file": "s"}],
        **settings,
    }
    example = {"sample": "s", "writer": writer, "reader": reader, "failure": "exited with 4"}
    files = {
        "suite/suite.json": json.dumps(listing),
        "suite/s": sample,
        "found/example.json": json.dumps(example),
        "found/sample": sample,
    }
    if reader:
        files["found/written"] = 'a\n{"name": "nut!"}\n'

    for name, text in files.items():
        (folder / name).parent.mkdir(exist_ok=True)
        (folder / name).write_bytes(text.encode())

    return folder


def run(folder, *arguments):
    command = [os.environ["PROGRAM"], *arguments]
    done = subprocess.run(command, cwd=folder, capture_output=True, text=True)
    return done.returncode, done.stdout, done.stderr


def shrink(folder, *options):
    def given():
        paths = [*folder.glob("suite/*"), *folder.glob("found/*")]
        return {path: path.read_bytes() for path in paths}

    before = given()
    outcome = run(folder, "shrink", "suite", "found", "--out", "small", *options)
    assert given() == before
    assert (folder / "small").exists() == (outcome[0] == 1), outcome
    return outcome


def check(folder, options, sizes, sample, failure, last=""):
    outcome = shrink(folder, *options.split())
    printed = (
        f"Shrunk from {sizes} bytes\nSample: {sample}\nFails: {failure}\n"
        f"To reproduce: crosscheck replay suite small\n{last}"
    )
    assert outcome == (1, printed, ""), outcome
    assert run(folder, "replay", "suite", "small") == (1, f"Fails: {failure}\n", "")


def catalog(count, bad):
    parts = [{"name": "bolt!" if at == bad else f"nut {at}", "mm": at} for at in range(count)]
    return json.dumps({"parts": parts, "rev": 2}) + "\n"


# One bad part among 500. Standard error changes on the way.
BAD_MARK = reads("""*'!'*) echo "bad mark in ${#x} bytes" >&2; exit 4;;""")
folder = make(members(PLAIN, BAD_MARK), catalog(500, bad=337))
failure = "b's reader exited with 4: bad mark in 24 bytes"
check(folder, "--tries 199", "15800 to 25", '{"parts":[{"name":"!"}]}', failure)
assert (folder / "small/written").read_text() == 'a\n{"parts":[{"name":"!"}]}\n'

# a's reader needs a name. c's failed at the start, so it doesn't matter.
readers = reads("*name*) ;; *) exit 5;;"), reads("*.*) exit 4;;"), reads("*'!'*) exit 6;;")
folder = make(members(*readers), '{"name": "nut!", "mm": 1.50, "tags": ["x"]}\n', writer="c")
check(folder, "--jobs 3", "44 to 22", '{"name":"","mm":1.50}', "b's reader exited with 4")

# Characters keep their spelling, and another exit code is another way to fail.
reader = reads("*id*é*ud83d*) exit 4;; *id*) ;; *) exit 7;;")
folder = make(members(PLAIN, reader), '{"id": 1e2, "note": "aé\\n\\ud83d\\ude00\\u0041", "rev": [1]}\n')
sample = r'{"id":1e2,"note":"\xc3\xa9\ud83d\ude00"}'
check(folder, "--jobs 1", "59 to 35", sample, "b's reader exited with 4")

# A writer's example, in lines.
writer = "x=$(cat); case $x in *B*D*) kill -SEGV $$;; esac; printf 'b\\n%s\\n' \"$x\""
commands = members(PLAIN) + [(writer, PLAIN)]
folder = make(commands, "A\nB b\nC\nD\nE\n", writer="b", reader=None, compare="bytes")
check(folder, "", "12 to 6", r"B b\x0aD", "b's writer was killed by signal 11")

# Another signal is another way to fail, and so is an exit code with the signal's number.
reader = reads("*1*2*) kill -SEGV $$;; *1*) kill -KILL $$;; *) exit 11;;")
folder = make(members(PLAIN, reader), "[1, 2, 3]")
check(folder, "", "9 to 6", "[1,2]", "b's reader was killed by signal 11")

# The saved bytes would still fail, but the sample is written afresh.
folder = make(members(PLAIN, BAD_MARK), '{"name": "nut"}\n')
assert shrink(folder) == (0, "Nothing to shrink: the example passes now\n", "")

code, printed, complaint = shrink(make(members("exit 5", BAD_MARK), '{"name": "nut!"}\n'))
assert (code, printed) == (2, "") and "no pair" in complaint, complaint

folder = make(members(PLAIN, reads("*1*2*) exit 4;;")), "[1, 2]\n")
check(folder, "--tries 1", "7 to 7", "[1, 2]", "b's reader exited with 4", last=STOPPED)

# Without --tries, 2,000 samples are tried after the start. No line can go.
counting = 'echo >> "$SUITE/../count"; test $(wc -l) -lt 1500'
lines = "".join(f"{at}\n" for at in range(1500))
folder = make([("cat", "cat"), (counting, "cat")], lines, writer="b", reader=None, compare="bytes")
shown = lines[:200].replace("\n", r"\x0a") + "..."
check(folder, "", "6390 to 6390", shown, "b's writer exited with 1", last=STOPPED)

# The start's failure is run twice, and the replay once.
assert len((folder / "count").read_text()) == 2 + 2000 + 1
