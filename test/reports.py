#!/usr/bin/env python3
"""Runs the built program on small suites of real commands, and compares whole reports."""
import json
import os
import pathlib
import subprocess
import tempfile
import textwrap

# Each sample is a file, its features and its value.
PLAIN = [("plain.json", [], 1)]
BOTH = PLAIN + [("name.json", ["unicode"], 2)]

# Writers put their member's name on the first line, so a reader can tell whose bytes it has.
READS = "read w; cat"


def writes(name):
    return f"echo {name}; cat"


def rejects_unicode_from(name):
    return f"read w; read x; case $w$x in {name}2) exit 4;; esac; echo $x"


def check(members, samples, jobs, exit_code, report, **limits):
    suite = pathlib.Path(tempfile.mkdtemp(dir=".")) / "suite"
    suite.mkdir()
    for file, _, value in samples:
        (suite / file).write_text(f"{value}\n")

    listing = {
        "members": [{"name": n, "writer": w, "reader": r} for n, (w, r) in zip("abc", members)],
        "samples": [{"file": file, "features": features} for file, features, _ in samples],
        "limits": limits,
    }
    (suite / "suite.json").write_text(json.dumps(listing))
    command = [os.environ["PROGRAM"], "run", "suite", "--out", "out", "--jobs", str(jobs)]
    done = subprocess.run(command, cwd=suite.parent, capture_output=True, text=True)
    assert done.stdout == "Samples that came back\n" + textwrap.dedent(report), done.stdout
    assert (done.returncode, done.stderr) == (exit_code, ""), done


def b_slips(cases):
    """Two members. `cases` says what b's reader does on which of its tries on a's bytes."""
    count = 'echo >> "$SUITE/tries"; case $(wc -l < "$SUITE/tries") in'
    reader = f"read w; if [ $w = a ]; then {count} {cases} esac; fi; cat"
    return [(writes("a"), READS), (writes("b"), reader)]


# With one job, a single wrong value counts.
check(b_slips("1) echo 2; exit;;"), PLAIN, jobs=1, exit_code=1, report=r"""
    writer \ reader    a    b
    a                1/1  0/1
    b                1/1  1/1

    Finding 1. Most likely at fault: b's reader, which fails only sometimes
      Explains 1 failure: a -> b
      Example: plain.json from a: b's reader printed 2 where the sample has 1
      To reproduce: crosscheck replay suite out/finding-1
    """)

# The seventh try is the last, and the report has its words.
check(b_slips("1) exit 3;; 7) kill -SEGV $$;;"), PLAIN, jobs=2, exit_code=1, report=r"""
    writer \ reader    a    b
    a                1/1  0/1
    b                1/1  1/1

    Finding 1. Most likely at fault: b's reader, which fails only sometimes
      Explains 1 failure: a -> b
      Example: plain.json from a: b's reader was killed by signal 11
      To reproduce: crosscheck replay suite out/finding-1
    """)

# There's no eighth.
check(b_slips("1|8) exit 3;;"), PLAIN, jobs=2, exit_code=0, report=r"""
    writer \ reader    a    b
    a                1/1  1/1
    b                1/1  1/1

    No findings: every sample came back from every pair.

    These failed once, but not when run again alone, so they aren't counted:
      plain.json from a: b's reader exited with 3
    """)

# Running out of time once isn't enough, even with one job.
check(b_slips("1) exec sleep 30;;"), PLAIN, jobs=1, timeout_seconds=2, exit_code=0, report=r"""
    writer \ reader    a    b
    a                1/1  1/1
    b                1/1  1/1

    No findings: every sample came back from every pair.

    These failed once, but not when run again alone, so they aren't counted:
      plain.json from a: b's reader took over 2s
    """)

# Unsteady commands come last, writers first, and don't settle the tie.
reader = 'read w; read x; if [ $x = 2 ] && mkdir "$SUITE/read-$w" 2>/dev/null; then exit 5; fi; echo $x'
writer = 'read x; if [ $x = 1 ] && mkdir "$SUITE/wrote" 2>/dev/null; then exit 3; fi; echo b; echo $x'
members = [(writes("a"), reader), (writer, rejects_unicode_from("a"))]
check(members, BOTH, jobs=1, exit_code=1, report=r"""
    writer \ reader    a    b
    a                1/2  1/2
    b                0/2  1/2

    Finding 1. One of these is at fault, and the evidence fits each equally well:
        - a's writer, on samples that use unicode
        - b's reader, on samples that use unicode
      Explains 1 failure: a -> b
      Example: name.json from a: b's reader exited with 4
      To reproduce: crosscheck replay suite out/finding-1

    Finding 2. Most likely at fault: b's writer, which fails only sometimes
      Explains 1 failure: b (while writing)
      Example: plain.json: b's writer exited with 3
      To reproduce: crosscheck replay suite out/finding-2

    Finding 3. Most likely at fault: a's reader, which fails only sometimes
      Explains 2 failures: a, b -> a
      Example: name.json from a: a's reader exited with 5
      To reproduce: crosscheck replay suite out/finding-3
    """)

# A dead reader doesn't settle a tie.
members = [(writes("a"), "kill -SEGV $$"), (writes("b"), rejects_unicode_from("a"))]
check(members, BOTH, jobs=2, exit_code=1, report=r"""
    writer \ reader    a    b
    a                0/2  1/2
    b                0/2  2/2

    Finding 1. Most likely at fault: a's reader, on every sample
      Explains 4 failures: a, b -> a
      Example: plain.json from a: a's reader was killed by signal 11
      To reproduce: crosscheck replay suite out/finding-1

    Finding 2. One of these is at fault, and the evidence fits each equally well:
        - a's writer, on samples that use unicode
        - b's reader, on samples that use unicode
      Explains 1 failure: a -> b
      Example: name.json from a: b's reader exited with 4
      To reproduce: crosscheck replay suite out/finding-2
    """)

# Nor does a dead writer.
members = [("exit 3", rejects_unicode_from("b")), (writes("b"), READS)]
check(members, BOTH, jobs=2, exit_code=1, report=r"""
    writer \ reader    a    b
    a                0/2  0/2
    b                1/2  2/2

    Finding 1. Most likely at fault: a's writer, on every sample
      Explains 2 failures: a (while writing)
      Example: plain.json: a's writer exited with 3
      To reproduce: crosscheck replay suite out/finding-1

    Finding 2. One of these is at fault, and the evidence fits each equally well:
        - b's writer, on samples that use unicode
        - a's reader, on samples that use unicode
      Explains 1 failure: b -> a
      Example: name.json from b: a's reader exited with 4
      To reproduce: crosscheck replay suite out/finding-2
    """)

# One fault still beats two.
members = [(writes(name), rejects_unicode_from("a")) for name in "ab"]
check(members + [(writes("c"), "kill -SEGV $$")], BOTH, jobs=2, exit_code=1, report=r"""
    writer \ reader    a    b    c
    a                1/2  1/2  0/2
    b                2/2  2/2  0/2
    c                2/2  2/2  0/2

    Finding 1. Most likely at fault: c's reader, on every sample
      Explains 6 failures: a, b, c -> c
      Example: plain.json from a: c's reader was killed by signal 11
      To reproduce: crosscheck replay suite out/finding-1

    Finding 2. Most likely at fault: a's writer, on samples that use unicode
      Explains 3 failures: a -> a, b, c
      Example: name.json from a: a's reader exited with 4
      To reproduce: crosscheck replay suite out/finding-2
    """)
