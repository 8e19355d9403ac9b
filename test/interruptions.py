#!/usr/bin/env python3
"""Interrupts the built program in the middle of its longest jobs."""
import json
import os
import pathlib
import random
import signal
import subprocess
import time

HERE = pathlib.Path.cwd()
SCRATCH = HERE / "scratch"
SCRATCH.mkdir()
os.environ.update(TMPDIR=str(SCRATCH), NOTES=str(HERE))


def make_suite(name, members, samples, **limits):
    """Each sample is its contents and its features."""
    folder = HERE / name
    folder.mkdir()
    for at, (contents, _) in enumerate(samples):
        (folder / f"s{at}").write_text(contents)

    listing = {
        "members": [{"name": f"m{at}", "writer": w, "reader": r} for at, (w, r) in enumerate(members)],
        "samples": [{"file": f"s{at}", "features": tags} for at, (_, tags) in enumerate(samples)],
        "limits": limits,
    }
    (folder / "suite.json").write_text(json.dumps(listing))


def start(line, is_ready):
    """Returns the program once it has got as far as `is_ready` says."""
    (HERE / "ready").unlink(missing_ok=True)
    command = [os.environ["PROGRAM"], *line.split()]
    running = subprocess.Popen(command, stdout=subprocess.PIPE, stderr=subprocess.PIPE)
    while not is_ready(running):
        assert running.poll() is None, line
        time.sleep(0.01)
    return running


def says_ready(_):
    return (HERE / "ready").exists()


def has_computed(seconds):
    def is_ready(running):
        stat = pathlib.Path(f"/proc/{running.pid}/stat").read_text().rpartition(") ")[2].split()
        return int(stat[11]) > seconds * os.sysconf("SC_CLK_TCK")

    return is_ready


def ends_cleanly(running, number):
    try:
        assert running.wait(5) == -number
    finally:
        running.kill()

    assert running.stderr.read() == b""
    assert not (HERE / "out").exists() and not list(SCRATCH.iterdir())


def interrupt(line, is_ready, number):
    running = start(line, is_ready)
    running.send_signal(number)
    ends_cleanly(running, number)


# Twelve tangles, each of which takes all of the search's effort.
rng = random.Random(1)
dense = [("1", [f"f{x}" for x in rng.sample(range(300), 100)]) for _ in range(40)]
make_suite("dense", [("grep 0", "cat")] * 12, [("0", [])] + dense)
interrupt("run dense --out out", has_computed(2), signal.SIGINT)

nest = """python3 -c "
import os, time
for _ in range(15000): os.mkdir('part'); os.chdir('part')
os.mknod('$NOTES/ready'); time.sleep(60)"
"""
make_suite("deep", [("cat", nest)], [("0", [])], timeout_seconds=60)
interrupt("run deep --out out", says_ready, signal.SIGTERM)
