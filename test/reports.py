#!/usr/bin/env python3
"""Runs the built program on small suites of real commands, and compares whole reports."""
from harness import Member, Sample, check, expect_report, expect_saved, make_suite

PLAIN = [Sample("plain.json", "1\n", [])]
BOTH = PLAIN + [Sample("name.json", "2\n", ["unicode"])]

# Writers put their member's name on the first line, so a reader can tell whose bytes it has.
READS = "read w; cat"
DEAD = "kill -SEGV $$"


def signing(name, reader):
    return Member(name, f"echo {name}; cat", reader)


def rejects_unicode_from(name):
    return f"read w; read x; case $w$x in {name}2) exit 4;; esac; echo $x"


def b_slips(cases):
    """Two members. `cases` says what b's reader does on which of its tries on a's bytes."""
    count = 'echo >> "$SUITE/tries"; case $(wc -l < "$SUITE/tries") in'
    reader = f"read w; if [ $w = a ]; then {count} {cases} esac; fi; cat"
    return [signing("a", READS), signing("b", reader)]


@check
def with_one_job_a_single_wrong_value_counts():
    make_suite(b_slips("1) echo 2; exit;;"), PLAIN)
    expect_report("--jobs", "1", exit_code=1, report=r"""
        writer \ reader    a    b
        a                1/1  0/1
        b                1/1  1/1

        Finding 1. Most likely at fault: b's reader, which fails only sometimes
          Explains 1 failure: a -> b
          Example: plain.json from a: b's reader printed 2 where the sample has 1
          To reproduce: crosscheck replay suite out/finding-1
        """)


@check
def the_seventh_try_is_the_last_and_the_report_has_its_words():
    make_suite(b_slips("1) exit 3;; 7) kill -SEGV $$;;"), PLAIN)
    expect_report("--jobs", "2", exit_code=1, report=r"""
        writer \ reader    a    b
        a                1/1  0/1
        b                1/1  1/1

        Finding 1. Most likely at fault: b's reader, which fails only sometimes
          Explains 1 failure: a -> b
          Example: plain.json from a: b's reader was killed by signal 11
          To reproduce: crosscheck replay suite out/finding-1
        """)


@check
def there_is_no_eighth_try():
    make_suite(b_slips("1|8) exit 3;;"), PLAIN)
    expect_report("--jobs", "2", exit_code=0, report=r"""
        writer \ reader    a    b
        a                1/1  1/1
        b                1/1  1/1

        No findings: every sample came back from every pair.

        These failed once, but not when run again alone, so they aren't counted:
          plain.json from a: b's reader exited with 3
        """)


@check
def running_out_of_time_once_is_not_enough_even_with_one_job():
    make_suite(b_slips("1) exec sleep 30;;"), PLAIN, timeout_seconds=2)
    expect_report("--jobs", "1", exit_code=0, report=r"""
        writer \ reader    a    b
        a                1/1  1/1
        b                1/1  1/1

        No findings: every sample came back from every pair.

        These failed once, but not when run again alone, so they aren't counted:
          plain.json from a: b's reader took over 2s
        """)


@check
def unsteady_commands_come_last_writers_first_and_do_not_settle_the_tie():
    reader = 'read w; read x; if [ $x = 2 ] && mkdir "$SUITE/read-$w" 2>/dev/null; then exit 5; fi; echo $x'
    writer = 'read x; if [ $x = 1 ] && mkdir "$SUITE/wrote" 2>/dev/null; then exit 3; fi; echo b; echo $x'
    make_suite([signing("a", reader), Member("b", writer, rejects_unicode_from("a"))], BOTH)
    expect_report("--jobs", "1", exit_code=1, report=r"""
        writer \ reader    a    b
        a                1/2  1/2
        b                0/2  1/2

        Finding 1. One of these is at fault, and the evidence fits each equally well:
            - a's writer, on samples that use unicode
            - b's reader, on samples that use unicode
          Explains 1 failure: a -> b
          Example: name.json from a: b's reader exited with 4
          To reproduce: crosscheck replay suite out/finding-1

        Finding 2. Most likely at fault: b's writer, which fails only sometimes
          Explains 1 failure: b (while writing)
          Example: plain.json: b's writer exited with 3
          To reproduce: crosscheck replay suite out/finding-2

        Finding 3. Most likely at fault: a's reader, which fails only sometimes
          Explains 2 failures: a, b -> a
          Example: name.json from a: a's reader exited with 5
          To reproduce: crosscheck replay suite out/finding-3
        """)


@check
def a_dead_reader_does_not_settle_a_tie():
    make_suite([signing("a", DEAD), signing("b", rejects_unicode_from("a"))], BOTH)
    expect_report("--jobs", "2", exit_code=1, report=r"""
        writer \ reader    a    b
        a                0/2  1/2
        b                0/2  2/2

        Finding 1. Most likely at fault: a's reader, on every sample
          Explains 4 failures: a, b -> a
          Example: plain.json from a: a's reader was killed by signal 11
          To reproduce: crosscheck replay suite out/finding-1

        Finding 2. One of these is at fault, and the evidence fits each equally well:
            - a's writer, on samples that use unicode
            - b's reader, on samples that use unicode
          Explains 1 failure: a -> b
          Example: name.json from a: b's reader exited with 4
          To reproduce: crosscheck replay suite out/finding-2
        """)


@check
def a_dead_writer_does_not_settle_a_tie():
    make_suite([Member("a", "exit 3", rejects_unicode_from("b")), signing("b", READS)], BOTH)
    expect_report("--jobs", "2", exit_code=1, report=r"""
        writer \ reader    a    b
        a                0/2  0/2
        b                1/2  2/2

        Finding 1. Most likely at fault: a's writer, on every sample
          Explains 2 failures: a (while writing)
          Example: plain.json: a's writer exited with 3
          To reproduce: crosscheck replay suite out/finding-1

        Finding 2. One of these is at fault, and the evidence fits each equally well:
            - b's writer, on samples that use unicode
            - a's reader, on samples that use unicode
          Explains 1 failure: b -> a
          Example: name.json from b: a's reader exited with 4
          To reproduce: crosscheck replay suite out/finding-2
        """)


@check
def beside_a_dead_reader_one_fault_still_beats_two():
    members = [signing(name, rejects_unicode_from("a")) for name in "ab"]
    make_suite(members + [signing("c", DEAD)], BOTH)
    expect_report("--jobs", "2", exit_code=1, report=r"""
        writer \ reader    a    b    c
        a                1/2  1/2  0/2
        b                2/2  2/2  0/2
        c                2/2  2/2  0/2

        Finding 1. Most likely at fault: c's reader, on every sample
          Explains 6 failures: a, b, c -> c
          Example: plain.json from a: c's reader was killed by signal 11
          To reproduce: crosscheck replay suite out/finding-1

        Finding 2. Most likely at fault: a's writer, on samples that use unicode
          Explains 3 failures: a -> a, b, c
          Example: name.json from a: a's reader exited with 4
          To reproduce: crosscheck replay suite out/finding-2
        """)


@check
def a_fault_that_takes_two_features_names_three_samples_and_a_lead():
    alone = [
        Sample("plain.json", '"p"\n'),
        Sample("mark.json", '"!"\n', ["marks"]),
        Sample("hash.json", '"#"\n', ["hashes"]),
    ]
    both = [Sample(f"both{n}.json", f'"!#{"x" * n}"\n', ["marks", "hashes"]) for n in range(1, 5)]
    reader = "x=$(cat); case $x in *'!#'*) exit 4;; esac; printf '%s\\n' \"$x\""
    make_suite([Member("a"), Member("b", reader=reader), Member("c")], alone + both)
    expect_report(out="new results", exit_code=1, report=r"""
        writer \ reader    a    b    c
        a                7/7  3/7  7/7
        b                7/7  3/7  7/7
        c                7/7  3/7  7/7

        Finding 1. Most likely at fault: b's reader, on both1.json, both2.json, both3.json and 1 more (no one feature accounts for it; hashes with marks is a lead)
          Explains 12 failures: a, b, c -> b
          Example: both1.json from a: b's reader exited with 4
          To reproduce: crosscheck replay suite 'new results/finding-1'
        """)

    failures = [f"{s.file} from {writer}: b's reader exited with 4" for s in both for writer in "abc"]
    expect_saved(failures, [(both[0], "a", "b", "exited with 4", '"!#x"\n')], out="new results")


@check
def with_bytes_a_flood_and_a_missing_newline_are_both_failures():
    nut = Sample("nut.csv", "M8,2\n")
    members = [Member("a"), Member("b", reader="yes"), Member("c", reader="tr -d '\\n'")]
    make_suite(members, [nut], compare="bytes", output_mib=1)
    expect_report(exit_code=1, report=r"""
        writer \ reader    a    b    c
        a                1/1  0/1  0/1
        b                1/1  0/1  0/1
        c                1/1  0/1  0/1

        Finding 1. Most likely at fault: b's reader, on every sample
          Explains 3 failures: a, b, c -> b
          Example: nut.csv from a: b's reader printed over 1 MiB
          To reproduce: crosscheck replay suite out/finding-1

        Finding 2. Most likely at fault: c's reader, on every sample
          Explains 3 failures: a, b, c -> c
          Example: nut.csv from a: c's reader printed M8,2 where the sample has M8,2\x0a
          To reproduce: crosscheck replay suite out/finding-2
        """)

    hows = {"b": "printed over 1 MiB", "c": r"printed M8,2 where the sample has M8,2\x0a"}
    failures = [f"nut.csv from {w}: {r}'s reader {how}" for w in "abc" for r, how in hows.items()]
    expect_saved(failures, [(nut, "a", reader, how, "M8,2\n") for reader, how in hows.items()])
