#!/usr/bin/env python3
"""Interrupts the built program at each place where it can be for long."""
import json
import pathlib
import random
import signal
import time

from harness import (
    Member,
    Sample,
    assert_no_scratch,
    check,
    crosscheck,
    is_running,
    make_suite,
    seconds_computing,
    start,
)

RUN = "run suite --out out"
PLAIN = [Sample("plain", "0")]

NESTS = """python3 -c "
import os, time
for _ in range(8000): os.mkdir('part'); os.chdir('part')
os.mknod('$NOTES/ready'); time.sleep(60)"
"""


def start_until(line, is_ready):
    """Returns the program once it has got as far as `is_ready` says."""
    pathlib.Path("ready").unlink(missing_ok=True)
    running = start(*line.split())
    while not is_ready(running):
        assert running.poll() is None, line
        time.sleep(0.01)
    return running


def has_made(path):
    return lambda _: pathlib.Path(path).exists()


def expect_clean_end(running, number, seconds=5):
    try:
        assert running.wait(seconds) == -number
    finally:
        running.kill()

    assert running.stderr.read() == b""
    assert not pathlib.Path("out").exists()
    assert_no_scratch()


def interrupt(line, is_ready, number, delay=0, seconds=5):
    running = start_until(line, is_ready)
    time.sleep(delay)
    running.send_signal(number)
    expect_clean_end(running, number, seconds)


@check
def while_a_command_ignores_the_signal():
    reader = """trap '' TERM; cd "$NOTES"; echo $$ > pid.new; mv pid.new pid; sleep 60"""
    make_suite([Member("a", reader=reader)], PLAIN)
    interrupt(RUN, has_made("pid"), signal.SIGTERM, seconds=30)
    assert not is_running("pid")


@check
def while_it_searches():
    # Twelve tangles, each of which takes all of the search's effort.
    rng = random.Random(1)
    dense = [Sample(f"s{at}", "1", [f"f{x}" for x in rng.sample(range(300), 100)]) for at in range(40)]
    make_suite([Member(f"m{at}", writer="grep 0") for at in range(12)], PLAIN + dense)
    interrupt(RUN, lambda running: seconds_computing(running) > 2, signal.SIGINT)


@check
def while_a_command_of_run_has_a_deep_folder():
    make_suite([Member("a", reader=NESTS)], PLAIN, timeout_seconds=60)
    interrupt(RUN, has_made("ready"), signal.SIGTERM)


@check
def while_a_command_of_replay_or_shrink_has_a_deep_folder():
    make_suite([Member("a", reader="exit 3"), Member("b")], PLAIN, "brief")
    assert crosscheck("run", "brief", "-o", "found").exit_code == 1
    make_suite([Member("a", reader=NESTS), Member("b")], PLAIN, timeout_seconds=60)
    interrupt("replay suite found/finding-1", has_made("ready"), signal.SIGHUP)
    interrupt("shrink suite found/finding-1 --out out", has_made("ready"), signal.SIGINT)


@check
def while_it_is_clearing_up_already():
    make_suite([Member("a", reader=NESTS.replace("time.sleep(60)", "exit(3)"))], PLAIN)
    interrupt(RUN, has_made("ready"), signal.SIGTERM, delay=0.1)


@check
def when_clearing_up_takes_long():
    make_suite([Member("a", reader=NESTS)], PLAIN, timeout_seconds=60)
    running = start_until(RUN, has_made("ready"))
    running.send_signal(signal.SIGTERM)
    time.sleep(0.1)

    # A pause stands in for a tree that would take as long to make.
    running.send_signal(signal.SIGSTOP)
    time.sleep(11)
    running.send_signal(signal.SIGCONT)
    expect_clean_end(running, signal.SIGTERM)


@check
def while_it_prints_a_report_that_nobody_reads():
    wordy = Sample("wordy", "0", [f"f{at:0500}" for at in range(2000)])
    make_suite([Member("a", reader="exit 3")], [wordy])
    interrupt(RUN, has_made("out/report.txt"), signal.SIGINT, delay=0.5)


@check
def while_it_compares_many_large_outputs():
    # That would take over ten seconds in all.
    reader = 'cat; echo; echo >> "$NOTES/read"'
    members = [Member(f"m{at}", "cat" if at == 0 else "false", reader) for at in range(50)]
    make_suite(members, [Sample("large", json.dumps([{"b": 1.5, "a": 2}] * 500_000))])
    read = pathlib.Path("read")
    read.touch()
    interrupt(RUN, lambda _: read.stat().st_size >= 50, signal.SIGTERM, delay=0.5)
