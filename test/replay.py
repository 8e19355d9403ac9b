#!/usr/bin/env python3
"""Replays a saved example on real commands."""
from harness import Member, Sample, check, crosscheck, expect, make_example, make_suite, read_files


@check
def the_saved_bytes_still_fail_after_the_writer_is_fixed_unless_it_rewrites_them():
    failure = "printed [2] where the sample has [1]"
    make_suite([Member("a"), Member("b")], [Sample("size.json", "[1]\n")])
    make_example("size.json", "[1]\n", "a", "b", written="[2]\n", failure=failure)
    given = read_files(".")
    expect(crosscheck("replay", "suite", "found"), 1, f"Fails: b's reader {failure}\n")
    passes = "Passes: b's reader printed the sample\n"
    expect(crosscheck("replay", "suite", "found", "--rewrite"), 0, passes)
    assert read_files(".") == given
