#!/usr/bin/env python3
"""Shrinks examples of real commands, and compares all that's printed."""
import json
import pathlib

from harness import Member, Sample, check, crosscheck, expect, make_example, make_suite, read_files

# Writers put their member's name on the first line, and readers take it off again.
PLAIN = "read w; cat"
STOPPED = "Stopped at the limit on tries, so it may shrink further\n"


def reads(cases):
    return f"read w; x=$(cat); case $x in {cases} esac; printf '%s\\n' \"$x\""


BAD_MARK = reads("""*'!'*) echo "bad mark in ${#x} bytes" >&2; exit 4;;""")


def signing(*readers):
    return [Member(name, f"echo {name}; cat", reader) for name, reader in zip("abc", readers)]


def prepare(members, sample, writer="a", reader="b", compare=None):
    """Makes a suite with one sample, and an example of it whose saved bytes are stale."""
    make_suite(members, [Sample("s", sample)], compare=compare)
    make_example("s", sample, writer, reader, written='a\n{"name": "nut!"}\n')


def shrink(*options):
    given = read_files("suite"), read_files("found")
    outcome = crosscheck("shrink", "suite", "found", "--out", "small", *options)
    assert (read_files("suite"), read_files("found")) == given
    assert pathlib.Path("small").exists() == (outcome.exit_code == 1), outcome
    return outcome


def expect_shrunk(options, sizes, sample, failure, last=""):
    printed = (
        f"Shrunk from {sizes} bytes\nSample: {sample}\nFails: {failure}\n"
        f"To reproduce: crosscheck replay suite small\n{last}"
    )
    expect(shrink(*options.split()), 1, printed)
    expect(crosscheck("replay", "suite", "small"), 1, f"Fails: {failure}\n")


@check
def one_bad_part_among_500_is_found_though_standard_error_changes():
    parts = [{"name": "bolt!" if at == 337 else f"nut {at}", "mm": at} for at in range(500)]
    prepare(signing(PLAIN, BAD_MARK), json.dumps({"parts": parts, "rev": 2}) + "\n")
    failure = "b's reader exited with 4: bad mark in 24 bytes"
    expect_shrunk("--tries 199", "15800 to 25", '{"parts":[{"name":"!"}]}', failure)
    assert read_files("small")["written"] == 'a\n{"parts":[{"name":"!"}]}\n'


@check
def only_the_readers_that_passed_at_the_start_matter():
    # a's reader needs a name, and c's fails at the start.
    readers = reads("*name*) ;; *) exit 5;;"), reads("*.*) exit 4;;"), reads("*'!'*) exit 6;;")
    prepare(signing(*readers), '{"name": "nut!", "mm": 1.50, "tags": ["x"]}\n', writer="c")
    expect_shrunk("--jobs 3", "44 to 22", '{"name":"","mm":1.50}', "b's reader exited with 4")


@check
def characters_keep_their_spelling_and_another_exit_code_is_another_way_to_fail():
    reader = reads("*id*é*ud83d*) exit 4;; *id*) ;; *) exit 7;;")
    prepare(signing(PLAIN, reader), '{"id": 1e2, "note": "aé\\n\\ud83d\\ude00\\u0041", "rev": [1]}\n')
    sample = r'{"id":1e2,"note":"\xc3\xa9\ud83d\ude00"}'
    expect_shrunk("--jobs 1", "59 to 35", sample, "b's reader exited with 4")


@check
def an_example_of_a_writer_is_cut_by_lines():
    writer = "x=$(cat); case $x in *B*D*) kill -SEGV $$;; esac; printf 'b\\n%s\\n' \"$x\""
    members = signing(PLAIN) + [Member("b", writer, PLAIN)]
    prepare(members, "A\nB b\nC\nD\nE\n", writer="b", reader=None, compare="bytes")
    expect_shrunk("", "12 to 6", r"B b\x0aD", "b's writer was killed by signal 11")


@check
def another_signal_is_another_way_to_fail_and_so_is_an_exit_code_with_its_number():
    reader = reads("*1*2*) kill -SEGV $$;; *1*) kill -KILL $$;; *) exit 11;;")
    prepare(signing(PLAIN, reader), "[1, 2, 3]")
    expect_shrunk("", "9 to 6", "[1,2]", "b's reader was killed by signal 11")


@check
def the_sample_is_written_afresh_though_the_saved_bytes_would_still_fail():
    prepare(signing(PLAIN, BAD_MARK), '{"name": "nut"}\n')
    expect(shrink(), 0, "Nothing to shrink: the example passes now\n")


@check
def an_example_with_no_compatible_pair_is_refused():
    prepare(signing("exit 5", BAD_MARK), '{"name": "nut!"}\n')
    outcome = shrink()
    assert outcome[:2] == (2, "") and "no pair" in outcome.stderr, outcome


@check
def an_example_of_a_reader_is_refused_if_it_now_fails_while_writing():
    prepare([Member("a", writer="exit 3"), Member("b")], "[1]\n")
    reason = "the example now fails while writing: a's writer exited with 3"
    expect(shrink(), 2, "", f"crosscheck: can't shrink: {reason}\n")


@check
def it_says_when_it_stopped_at_the_limit_on_tries():
    prepare(signing(PLAIN, reads("*1*2*) exit 4;;")), "[1, 2]\n")
    expect_shrunk("--tries 1", "7 to 7", "[1, 2]", "b's reader exited with 4", last=STOPPED)


@check
def without_a_limit_2000_samples_are_tried_after_the_start():
    # No line can go.
    counting = Member("b", writer='echo >> "$NOTES/count"; test $(wc -l) -lt 1500')
    lines = "".join(f"{at}\n" for at in range(1500))
    prepare([Member("a"), counting], lines, writer="b", reader=None, compare="bytes")
    shown = lines[:200].replace("\n", r"\x0a") + "..."
    expect_shrunk("", "6390 to 6390", shown, "b's writer exited with 1", last=STOPPED)

    # The start's failure is run twice, and the replay once.
    assert len(pathlib.Path("count").read_text()) == 2 + 2000 + 1
