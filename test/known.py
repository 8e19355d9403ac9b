#!/usr/bin/env python3
"""Runs suites of real commands that list known faults, and compares whole reports."""
from harness import Member, Sample, check, crosscheck, expect, expect_report, expect_saved, make_suite

PLAIN = Sample("plain.json", '"p"\n', [])
MARK = Sample("mark.json", '"!"\n', ["marks"])
HASH = Sample("hash.json", '"#"\n', ["hashes"])
SAMPLES = [PLAIN, MARK, HASH]
MARKS = {"side": "reader", "feature": "marks"}


def on(sign, action):
    return f"x=$(cat); case $x in *'{sign}'*) {action};; esac; printf '%s\\n' \"$x\""


REJECTS_MARKS = on("!", "exit 4")
REJECTS_HASHES = on("#", "exit 5")


def members(known, b_reader=REJECTS_MARKS, c_writer="cat"):
    """`known` has some of the members' lists, by name."""
    plain = [Member("a"), Member("b", reader=b_reader), Member("c", writer=c_writer)]
    return [member._replace(known=known.get(member.name)) for member in plain]


@check
def a_run_whose_only_finding_is_known_passes_and_still_saves_its_example():
    make_suite(members({"a": [], "b": [MARKS]}), SAMPLES)
    expect_report(exit_code=0, report=r"""
        writer \ reader    a    b    c
        a                3/3  2/3  3/3
        b                3/3  2/3  3/3
        c                3/3  2/3  3/3

        Finding 1. Already known: b's reader, on samples that use marks (3 failures)
        """)

    fails = "Fails: b's reader exited with 4\n"
    expect(crosscheck("replay", "suite", "out/finding-1"), 1, fails)
    expect(
        crosscheck("shrink", "suite", "out/finding-1", "--out", "small"),
        1,
        f'Shrunk from 4 to 4 bytes\nSample: "!"\n{fails}To reproduce: crosscheck replay suite small\n',
    )


@check
def a_new_finding_keeps_its_number():
    make_suite(members({"b": [MARKS]}, c_writer=REJECTS_HASHES), SAMPLES)
    expect_report(exit_code=1, report=r"""
        writer \ reader    a    b    c
        a                3/3  2/3  3/3
        b                3/3  2/3  3/3
        c                2/3  1/3  2/3

        Finding 1. Already known: b's reader, on samples that use marks (3 failures)

        Finding 2. Most likely at fault: c's writer, on samples that use hashes
          Explains 1 failure: c (while writing)
          Example: hash.json: c's writer exited with 5
          To reproduce: crosscheck replay suite out/finding-2
        """)


@check
def an_entry_may_be_repeated_or_match_nothing():
    known = {"a": [MARKS], "b": [MARKS, MARKS], "c": [{"side": "writer", "feature": "hashes"}]}
    make_suite(members(known, c_writer=REJECTS_HASHES), SAMPLES)
    expect_report(exit_code=0, report=r"""
        writer \ reader    a    b    c
        a                3/3  2/3  3/3
        b                3/3  2/3  3/3
        c                2/3  1/3  2/3

        Finding 1. Already known: b's reader, on samples that use marks (3 failures)

        Finding 2. Already known: c's writer, on samples that use hashes (1 failure)
        """)


@check
def an_entry_for_another_member_side_or_feature_does_not_match():
    known = {"a": [MARKS], "b": [{**MARKS, "side": "writer"}, {**MARKS, "feature": "hashes"}]}
    make_suite(members(known), SAMPLES)
    expect_report(exit_code=1, report=r"""
        writer \ reader    a    b    c
        a                3/3  2/3  3/3
        b                3/3  2/3  3/3
        c                3/3  2/3  3/3

        Finding 1. Most likely at fault: b's reader, on samples that use marks
          Explains 3 failures: a, b, c -> b
          Example: mark.json from a: b's reader exited with 4
          To reproduce: crosscheck replay suite out/finding-1
        """)


@check
def the_entry_that_matches_is_found_among_very_many():
    features = [f"f{at}" for at in range(5000)]
    known = {"b": [{**MARKS, "feature": feature} for feature in features] * 20 + [MARKS]}
    make_suite(members(known), [PLAIN, MARK, Sample("all.json", '"p"\n', features)])
    expect_report(exit_code=0, report=r"""
        writer \ reader    a    b    c
        a                3/3  2/3  3/3
        b                3/3  2/3  3/3
        c                3/3  2/3  3/3

        Finding 1. Already known: b's reader, on samples that use marks (3 failures)
        """)


@check
def a_fault_on_a_single_sample_is_never_known():
    make_suite(members({"b": [MARKS]}), [PLAIN, MARK, Sample("ask.json", '"?"\n', ["marks"])])
    expect_report(exit_code=1, report=r"""
        writer \ reader    a    b    c
        a                3/3  2/3  3/3
        b                3/3  2/3  3/3
        c                3/3  2/3  3/3

        Finding 1. Most likely at fault: b's reader, on mark.json (no one feature accounts for it)
          Explains 3 failures: a, b, c -> b
          Example: mark.json from a: b's reader exited with 4
          To reproduce: crosscheck replay suite out/finding-1
        """)


@check
def the_fault_of_an_unsteady_command_is_never_known():
    slips = on("!", 'if [ ! -e "$SUITE/seen" ]; then : > "$SUITE/seen"; exit 4; fi')
    make_suite(members({"b": [MARKS]}, b_reader=slips), SAMPLES)
    expect_report("--jobs", "1", exit_code=1, report=r"""
        writer \ reader    a    b    c
        a                3/3  2/3  3/3
        b                3/3  3/3  3/3
        c                3/3  3/3  3/3

        Finding 1. Most likely at fault: b's reader, which fails only sometimes
          Explains 1 failure: a -> b
          Example: mark.json from a: b's reader exited with 4
          To reproduce: crosscheck replay suite out/finding-1
        """)


@check
def a_tie_between_a_writer_and_a_reader_is_printed_in_full_though_both_are_listed():
    strict = "read w; read x; case $w$x in a*'!'*) exit 4;; esac; echo \"$x\""
    a = Member("a", "echo a; cat", "read w; cat", [{**MARKS, "side": "writer"}])
    make_suite([a, Member("b", "echo b; cat", strict, [MARKS])], [PLAIN, MARK])
    expect_report(exit_code=1, report=r"""
        writer \ reader    a    b
        a                2/2  1/2
        b                2/2  2/2

        Finding 1. One of these is at fault, and the evidence fits each equally well:
            - a's writer, on samples that use marks
            - b's reader, on samples that use marks
          Explains 1 failure: a -> b
          Example: mark.json from a: b's reader exited with 4
          To reproduce: crosscheck replay suite out/finding-1
        """)

    failures = ["mark.json from a: b's reader exited with 4"]
    expect_saved(failures, [(MARK, "a", "b", "exited with 4", 'a\n"!"\n')])


@check
def a_tie_between_the_features_of_one_reader_is_known_as_the_one_that_is_listed():
    both = Sample("both.json", '"!#"\n', ["hashes", "marks"])
    make_suite(members({"b": [MARKS]}), [PLAIN, both])
    expect_report(exit_code=0, report=r"""
        writer \ reader    a    b    c
        a                2/2  1/2  2/2
        b                2/2  1/2  2/2
        c                2/2  1/2  2/2

        Finding 1. Already known: b's reader, on samples that use marks (3 failures)
        """)

    failures = [f"both.json from {writer}: b's reader exited with 4" for writer in "abc"]
    expect_saved(failures, [(both, "a", "b", "exited with 4", '"!#"\n')])


@check
def a_misspelled_feature_is_refused():
    make_suite(members({"b": [{**MARKS, "feature": "makrs"}]}), SAMPLES)
    complaint = "crosscheck: suite.json: b has a known fault on makrs, which no sample uses\n"
    expect(crosscheck("run", "suite", "--out", "out"), 2, "", complaint)
