#!/usr/bin/env python3
"""Times the built program's search for blame, on suites whose samples have many features."""
import os
import pathlib
import random
import subprocess

from harness import Member, Sample, check, expect_saved, make_suite, seconds_computing, start

# `grep 0` only passes the first sample, which has no features.
SOUND, BAD_READER, BAD_WRITER = ("cat", "cat"), ("cat", "grep 0"), ("grep 0", "cat")


def draw(count, each_has, out_of, seed=1):
    rng = random.Random(seed)
    return [[f"f{x}" for x in rng.sample(range(out_of), each_has)] for _ in range(count)]


def findings(name, commands, tags, seconds):
    """Returns the lines of each finding, which have to take under `seconds` to work out."""
    members = [Member(letter, *pair) for letter, pair in zip("abcdefgh", commands)]
    samples = [Sample(f"s{at}.json", "1\n" if each else "0\n", each) for at, each in enumerate([[]] + tags)]
    make_suite(members, samples, name)
    running = start("run", name, "--out", f"{name}.out", stdout=subprocess.DEVNULL, stderr=None)
    os.waitid(os.P_PID, running.pid, os.WEXITED | os.WNOWAIT)
    took = seconds_computing(running)
    assert running.wait() == 1 and took < seconds, (name, took)
    report = pathlib.Path(f"{name}.out/report.txt").read_text()
    return [finding.splitlines() for finding in report.split("\n\n")[2:]]


def commands_in(finding):
    return {line[6:].partition(",")[0] for line in finding if line.startswith("    - ")}


@check
def the_dense_suite_takes_seconds():
    [finding] = findings("dense", [BAD_READER, SOUND, SOUND], draw(59, 100, 300), 10)
    assert "too tangled" in finding[0] and commands_in(finding) == {"a's reader"}, finding

    found = findings("eight", [BAD_WRITER] * 6 + [SOUND] * 2, draw(59, 100, 300), 30)
    assert [commands_in(finding) for finding in found] == [{f"{n}'s writer"} for n in "abcdef"]


@check
def giving_up_lists_every_feature_of_the_reader_that_fails():
    tags = draw(30, 20, 200)
    [finding] = findings("suite", [BAD_READER, SOUND, SOUND], tags, 10)
    features = dict.fromkeys(feature for each in tags for feature in sorted(each))
    assert finding == [
        "Finding 1. These failures are too tangled to search through. Any of these may be at fault:",
        *(f"    - a's reader, on samples that use {feature}" for feature in features),
        "  Explains 90 failures: a, b, c -> a",
        "  Example: s1.json from a: a's reader exited with 1",
        "  To reproduce: crosscheck replay suite suite.out/finding-1",
    ], finding

    failures = [f"s{at}.json from {w}: a's reader exited with 1" for at in range(1, 31) for w in "abc"]
    example = (Sample("s1.json", "1\n"), "a", "a", "exited with 1", "1\n")
    expect_saved(failures, [example], out="suite.out")


@check
def a_tangle_of_any_shape_takes_seconds():
    shapes = [(200, 3, 80), (100, 20, 200), (500, 50, 150), (60, 2000, 8000)]
    for at, shape in enumerate(shapes):
        assert findings(f"shape{at}", [BAD_WRITER], draw(*shape, seed=at), 10)

    # With a dead reader, no suspect can be left out before the search.
    assert findings("broken", [BAD_READER, SOUND, ("cat", "false")], draw(59, 100, 300), 10)


@check
def searches_that_finished_still_do():
    [finding] = findings("tie", [BAD_READER, SOUND, SOUND], draw(30, 8, 40), 10)
    tied = "16 28 30 31 36 4 8 1 13 27 39 14 33 34 22 29 35 11 21 32 38 2 23 10 3".split()
    assert finding[:-1] == [
        "Finding 1. 5 of these are at fault, and the evidence fits each equally well:",
        *(f"    - a's reader, on samples that use f{number}" for number in tied),
        "  Explains 90 failures: a, b, c -> a",
        "  Example: s5.json from a: a's reader exited with 1",
    ], finding

    drawn = draw(40, 99, 300, seed=2)
    tags = [each + ["bolts" if at < 24 else "nuts"] for at, each in enumerate(drawn)]
    found = findings("planted", [BAD_READER, SOUND, SOUND], tags, 10)
    assert [finding[:-1] for finding in found] == [
        [
            "Finding 1. Most likely at fault: a's reader, on samples that use bolts",
            "  Explains 72 failures: a, b, c -> a",
            "  Example: s1.json from a: a's reader exited with 1",
        ],
        [
            "Finding 2. Most likely at fault: a's reader, on samples that use nuts",
            "  Explains 48 failures: a, b, c -> a",
            "  Example: s25.json from a: a's reader exited with 1",
        ],
    ], found
