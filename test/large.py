#!/usr/bin/env python3
"""Runs the built program on thousands of commands, and on a sample near the limit on output."""
import json
import os
import pathlib
import subprocess


def findings(name, members, samples):
    folder = pathlib.Path(name)
    folder.mkdir()
    for file, (_, value) in samples.items():
        (folder / file).write_text(json.dumps(value))

    listing = {
        "members": [{"name": n, "writer": w, "reader": r} for n, (w, r) in members.items()],
        "samples": [{"file": file, "features": tags} for file, (tags, _) in samples.items()],
        "limits": {"timeout_seconds": 60},
    }
    (folder / "suite.json").write_text(json.dumps(listing))
    command = [os.environ["PROGRAM"], "run", name, "--out", f"{name}.out"]
    done = subprocess.run(command, capture_output=True, text=True)
    assert done.returncode == 1 and done.stderr == "", done.stderr
    lines = done.stdout.splitlines()
    return sorted(line.partition("at fault: ")[2] for line in lines if line.startswith("Finding"))


# Each sample holds the names of its features, and a faulty command garbles one of them.
members = {f"m{at}": ("cat", "cat") for at in range(10)}
members["m2"] = ("sed s/f1/x/", "cat")
members["m5"] = ("sed s/f4/x/", "sed s/f0/x/")
tags = [[f"f{bit}" for bit in range(5) if at >> bit & 1] for at in range(32)]
assert findings("wide", members, {f"s{at}": (each, each) for at, each in enumerate(tags)}) == [
    "m2's writer, on samples that use f1",
    "m5's reader, on samples that use f0",
    "m5's writer, on samples that use f4",
]

# About 60 MiB, where the limit is 64.
catalog = [{"id": at, "name": "hex bolt " * 20} for at in range(300_000)]
members = {"whole": ("cat", "cat"), "short": ("head -c 50000000", "cat")}
samples = {"small": ([], []), "catalog": (["bulk"], catalog)}
assert findings("deep", members, samples) == ["short's writer, on samples that use bulk"]
assert pathlib.Path("deep.out/finding-1/written").stat().st_size == 50_000_000

# The same catalog with one bad name is cut down to it.
catalog[177_777]["name"] += "!"
members = {"whole": ("cat", "cat"), "fussy": ("cat", "tr -d '!'")}
assert len(findings("marked", members, {"small": ([], []), "catalog": (["bulk"], catalog)})) == 1
command = [os.environ["PROGRAM"], "shrink", "marked", "marked.out/finding-1", "-o", "shrunk"]
done = subprocess.run([*command, "--tries", "100"], capture_output=True, text=True)
assert done.returncode == 1 and "Stopped" not in done.stdout, done
assert pathlib.Path("shrunk/sample").read_text() == '[{"name":"!"}]\n'
