#!/usr/bin/env python3
"""Interrupts the built program in the middle of its longest jobs."""
import json
import os
import pathlib
import random
import signal
import subprocess
import time

HERE = pathlib.Path.cwd()
SCRATCH = HERE / "scratch"
SCRATCH.mkdir()
os.environ.update(TMPDIR=str(SCRATCH), NOTES=str(HERE))


def make_suite(name, members, samples, **limits):
    """Each sample is its contents and its features."""
    folder = HERE / name
    folder.mkdir()
    for at, (contents, _) in enumerate(samples):
        (folder / f"s{at}").write_text(contents)

    listing = {
        "members": [{"name": f"m{at}", "writer": w, "reader": r} for at, (w, r) in enumerate(members)],
        "samples": [{"file": f"s{at}", "features": tags} for at, (_, tags) in enumerate(samples)],
        "limits": limits,
    }
    (folder / "suite.json").write_text(json.dumps(listing))


def start(line, is_ready):
    """Returns the program once it has got as far as `is_ready` says."""
    (HERE / "ready").unlink(missing_ok=True)
    command = [os.environ["PROGRAM"], *line.split()]
    running = subprocess.Popen(command, stdout=subprocess.PIPE, stderr=subprocess.PIPE)
    while not is_ready(running):
        assert running.poll() is None, line
        time.sleep(0.01)
    return running


def says_ready(_):
    return (HERE / "ready").exists()


def has_computed(seconds):
    def is_ready(running):
        stat = pathlib.Path(f"/proc/{running.pid}/stat").read_text().rpartition(") ")[2].split()
        return int(stat[11]) > seconds * os.sysconf("SC_CLK_TCK")

    return is_ready


def ends_cleanly(running, number):
    try:
        assert running.wait(5) == -number
    finally:
        running.kill()

    assert running.stderr.read() == b""
    assert not (HERE / "out").exists() and not list(SCRATCH.iterdir())


def interrupt(line, is_ready, number):
    running = start(line, is_ready)
    running.send_signal(number)
    ends_cleanly(running, number)


# Twelve tangles, each of which takes all of the search's effort.
rng = random.Random(1)
dense = [("1", [f"f{x}" for x in rng.sample(range(300), 100)]) for _ in range(40)]
make_suite("dense", [("grep 0", "cat")] * 12, [("0", [])] + dense)
interrupt("run dense --out out", has_computed(2), signal.SIGINT)

nest = """python3 -c "
import os, time
for _ in range(8000): os.mkdir('part'); os.chdir('part')
os.mknod('$NOTES/ready'); time.sleep(60)"
"""
make_suite("deep", [("cat", nest)], [("0", [])], timeout_seconds=60)
interrupt("run deep --out out", says_ready, signal.SIGTERM)

# The rest try each other place where the program can be for long, in each command that gets there.
make_suite("brief", [("cat", "exit 3"), ("cat", "cat")], [("0", [])])
assert subprocess.run([os.environ["PROGRAM"], "run", "brief", "-o", "found"]).returncode == 1
make_suite("deep-too", [("cat", nest), ("cat", "cat")], [("0", [])], timeout_seconds=60)
interrupt("replay deep-too found/finding-1", says_ready, signal.SIGHUP)
interrupt("shrink deep-too found/finding-1 --out out", says_ready, signal.SIGINT)

# While it's clearing up already.
make_suite("ended", [("cat", nest.replace("time.sleep(60)", "exit(3)"))], [("0", [])])
running = start("run ended --out out", says_ready)
time.sleep(0.1)
running.send_signal(signal.SIGTERM)
ends_cleanly(running, signal.SIGTERM)

# When clearing up takes long. A pause stands in for a tree that would take as long to make.
running = start("run deep --out out", says_ready)
running.send_signal(signal.SIGTERM)
time.sleep(0.1)
running.send_signal(signal.SIGSTOP)
time.sleep(11)
running.send_signal(signal.SIGCONT)
ends_cleanly(running, signal.SIGTERM)

# While it's printing a report that nobody reads.
make_suite("wordy", [("cat", "exit 3")], [("0", [f"f{at:0500}" for at in range(2000)])])
running = start("run wordy --out out", lambda _: (HERE / "out/report.txt").exists())
time.sleep(0.5)
running.send_signal(signal.SIGINT)
ends_cleanly(running, signal.SIGINT)

# While it's comparing many large outputs, which takes over ten seconds in all.
reader = 'cat; echo; echo >> "$NOTES/read"'
members = [("cat", reader)] + [("false", reader)] * 49
make_suite("large", members, [(json.dumps([{"b": 1.5, "a": 2}] * 500_000), [])])
(HERE / "read").touch()
running = start("run large --out out", lambda _: (HERE / "read").stat().st_size >= 50)
time.sleep(0.5)
running.send_signal(signal.SIGTERM)
ends_cleanly(running, signal.SIGTERM)
