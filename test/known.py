#!/usr/bin/env python3
"""Runs suites of real commands that list known faults, and compares whole reports."""
import json
import os
import pathlib
import subprocess
import tempfile
import textwrap

# Each sample is a file, its features and its value.
SAMPLES = [("plain.json", [], "p"), ("mark.json", ["marks"], "!"), ("hash.json", ["hashes"], "#")]
MARKS = {"side": "reader", "feature": "marks"}


def on(sign, action):
    return f"x=$(cat); case $x in *'{sign}'*) {action};; esac; printf '%s\\n' \"$x\""


REJECTS_MARKS = on("!", "exit 4")
REJECTS_HASHES = on("#", "exit 5")


def make(known, b_reader=REJECTS_MARKS, c_writer="cat", samples=SAMPLES):
    """Returns a folder with a suite. `known` has some of the members' lists, by name."""
    suite = pathlib.Path(tempfile.mkdtemp(dir=".")) / "suite"
    suite.mkdir()
    for file, _, value in samples:
        (suite / file).write_text(json.dumps(value) + "\n")

    members = [
        {"name": "a", "writer": "cat", "reader": "cat"},
        {"name": "b", "writer": "cat", "reader": b_reader},
        {"name": "c", "writer": c_writer, "reader": "cat"},
    ]
    for member in members:
        if member["name"] in known:
            member["known"] = known[member["name"]]

    listed = [{"file": file, "features": features} for file, features, _ in samples]
    (suite / "suite.json").write_text(json.dumps({"members": members, "samples": listed}))
    return suite.parent


def run(folder, *arguments):
    command = [os.environ["PROGRAM"], *arguments]
    done = subprocess.run(command, cwd=folder, capture_output=True, text=True)
    return done.returncode, done.stdout, done.stderr


def check(folder, *options, exit_code, report):
    outcome = run(folder, "run", "suite", "--out", "out", *options)
    assert outcome == (exit_code, "Samples that came back\n" + textwrap.dedent(report), ""), outcome


# A run whose only finding is known passes, and that finding still has its example.
folder = make({"a": [], "b": [MARKS]})
check(folder, exit_code=0, report=r"""
    writer \ reader    a    b    c
    a                3/3  2/3  3/3
    b                3/3  2/3  3/3
    c                3/3  2/3  3/3

    Finding 1. Already known: b's reader, on samples that use marks (3 failures)
    """)

fails = "Fails: b's reader exited with 4\n"
assert run(folder, "replay", "suite", "out/finding-1") == (1, fails, "")
assert run(folder, "shrink", "suite", "out/finding-1", "--out", "small") == (
    1,
    f'Shrunk from 4 to 4 bytes\nSample: "!"\n{fails}To reproduce: crosscheck replay suite small\n',
    "",
)

# A new finding keeps its number.
check(make({"b": [MARKS]}, c_writer=REJECTS_HASHES), exit_code=1, report=r"""
    writer \ reader    a    b    c
    a                3/3  2/3  3/3
    b                3/3  2/3  3/3
    c                2/3  1/3  2/3

    Finding 1. Already known: b's reader, on samples that use marks (3 failures)

    Finding 2. Most likely at fault: c's writer, on samples that use hashes
      Explains 1 failure: c (while writing)
      Example: hash.json: c's writer exited with 5
      To reproduce: crosscheck replay suite out/finding-2
    """)

# An entry may be repeated, or match nothing.
known = {"a": [MARKS], "b": [MARKS, MARKS], "c": [{"side": "writer", "feature": "hashes"}]}
check(make(known, c_writer=REJECTS_HASHES), exit_code=0, report=r"""
    writer \ reader    a    b    c
    a                3/3  2/3  3/3
    b                3/3  2/3  3/3
    c                2/3  1/3  2/3

    Finding 1. Already known: b's reader, on samples that use marks (3 failures)

    Finding 2. Already known: c's writer, on samples that use hashes (1 failure)
    """)

# Another member's entry doesn't match, and nor does one for another side or feature.
known = {"a": [MARKS], "b": [{**MARKS, "side": "writer"}, {**MARKS, "feature": "hashes"}]}
check(make(known), exit_code=1, report=r"""
    writer \ reader    a    b    c
    a                3/3  2/3  3/3
    b                3/3  2/3  3/3
    c                3/3  2/3  3/3

    Finding 1. Most likely at fault: b's reader, on samples that use marks
      Explains 3 failures: a, b, c -> b
      Example: mark.json from a: b's reader exited with 4
      To reproduce: crosscheck replay suite out/finding-1
    """)

# The entry that matches is found among very many.
features = [f"f{at}" for at in range(5000)]
samples = SAMPLES[:2] + [("all.json", features, "p")]
known = {"b": [{**MARKS, "feature": feature} for feature in features] * 20 + [MARKS]}
check(make(known, samples=samples), exit_code=0, report=r"""
    writer \ reader    a    b    c
    a                3/3  2/3  3/3
    b                3/3  2/3  3/3
    c                3/3  2/3  3/3

    Finding 1. Already known: b's reader, on samples that use marks (3 failures)
    """)

# A fault on a single sample is never known.
samples = SAMPLES[:2] + [("ask.json", ["marks"], "?")]
check(make({"b": [MARKS]}, samples=samples), exit_code=1, report=r"""
    writer \ reader    a    b    c
    a                3/3  2/3  3/3
    b                3/3  2/3  3/3
    c                3/3  2/3  3/3

    Finding 1. Most likely at fault: b's reader, on mark.json (no one feature accounts for it)
      Explains 3 failures: a, b, c -> b
      Example: mark.json from a: b's reader exited with 4
      To reproduce: crosscheck replay suite out/finding-1
    """)

# Nor is that of an unsteady command.
slips = on("!", 'if [ ! -e "$SUITE/seen" ]; then : > "$SUITE/seen"; exit 4; fi')
check(make({"b": [MARKS]}, b_reader=slips), "--jobs", "1", exit_code=1, report=r"""
    writer \ reader    a    b    c
    a                3/3  2/3  3/3
    b                3/3  3/3  3/3
    c                3/3  3/3  3/3

    Finding 1. Most likely at fault: b's reader, which fails only sometimes
      Explains 1 failure: a -> b
      Example: mark.json from a: b's reader exited with 4
      To reproduce: crosscheck replay suite out/finding-1
    """)

# A misspelled feature is refused.
assert run(make({"b": [{**MARKS, "feature": "makrs"}]}), "run", "suite", "--out", "out") == (
    2,
    "",
    "crosscheck: suite.json: b has a known fault on makrs, which no sample uses\n",
)
