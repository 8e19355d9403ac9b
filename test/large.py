#!/usr/bin/env python3
"""Runs the built program on thousands of commands, and on a sample near the limit on output."""
import json
import pathlib

from harness import Member, Sample, check, crosscheck, make_suite


def findings(members, samples):
    """Returns whom each finding blames."""
    make_suite(members, samples, timeout_seconds=60)
    done = crosscheck("run", "suite", "--out", "out")
    assert done.exit_code == 1 and done.stderr == "", done.stderr
    lines = done.stdout.splitlines()
    return sorted(line.partition("at fault: ")[2] for line in lines if line.startswith("Finding"))


def small_and_catalog(marked=None):
    """The catalog is about 60 MiB, where the limit is 64. One part's name may end with a mark."""
    parts = [{"id": at, "name": "hex bolt " * 20 + "!" * (at == marked)} for at in range(300_000)]
    return [Sample("small", "[]", []), Sample("catalog", json.dumps(parts), ["bulk"])]


@check
def three_faults_are_found_among_thousands_of_commands():
    # Each sample holds the names of its features, and a faulty command garbles one of them.
    members = [Member(f"m{at}") for at in range(10)]
    members[2] = Member("m2", "sed s/f1/x/")
    members[5] = Member("m5", "sed s/f4/x/", "sed s/f0/x/")
    tags = [[f"f{bit}" for bit in range(5) if at >> bit & 1] for at in range(32)]
    samples = [Sample(f"s{at}", json.dumps(each), each) for at, each in enumerate(tags)]
    assert findings(members, samples) == [
        "m2's writer, on samples that use f1",
        "m5's reader, on samples that use f0",
        "m5's writer, on samples that use f4",
    ]


@check
def a_large_example_is_saved_whole():
    members = [Member("whole"), Member("short", writer="head -c 50000000")]
    assert findings(members, small_and_catalog()) == ["short's writer, on samples that use bulk"]
    assert pathlib.Path("out/finding-1/written").stat().st_size == 50_000_000


@check
def a_large_example_is_cut_down_to_its_one_bad_name():
    members = [Member("whole"), Member("fussy", reader="tr -d '!'")]
    assert len(findings(members, small_and_catalog(marked=177_777))) == 1
    done = crosscheck("shrink", "suite", "out/finding-1", "-o", "shrunk", "--tries", "100")
    assert done.exit_code == 1 and "Stopped" not in done.stdout, done
    assert pathlib.Path("shrunk/sample").read_text() == '[{"name":"!"}]\n'
