#!/usr/bin/env python3
"""Checks that the built program clears up after real commands, and does it quickly."""
import json
import os
import pathlib
import subprocess

PROGRAM = os.environ["PROGRAM"]
HERE = pathlib.Path.cwd()
SCRATCH = HERE / "scratch"
SCRATCH.mkdir()


def make_suite(name, readers, **limits):
    folder = HERE / name
    folder.mkdir()
    (folder / "plain.json").write_text("{}\n")
    listing = {
        "members": [{"name": n, "writer": "cat", "reader": r} for n, r in zip("ab", readers)],
        "samples": [{"file": "plain.json"}],
        "limits": limits,
    }
    (folder / "suite.json").write_text(json.dumps(listing))


def crosscheck(line, exit_code, seconds=60):
    """Returns what it printed, which has to be in time, with no complaint and nothing left."""
    done = subprocess.run(
        [PROGRAM, *line.split()],
        env={**os.environ, "TMPDIR": str(SCRATCH)},
        capture_output=True,
        text=True,
        timeout=seconds,
    )
    assert (done.returncode, done.stderr) == (exit_code, ""), done
    assert not list(SCRATCH.iterdir())
    return done.stdout


def a_reader_that_nests_folders_without_end_only_costs_its_time_limit():
    loop = "import os\nwhile True: os.mkdir('part'); os.chdir('part')"
    make_suite("endless", [f'python3 -c "{loop}"'], timeout_seconds=1)
    assert "a's reader took over 1s\n" in crosscheck("run endless --out endless.out", 1, 30)


def eight_thousand_levels_are_removed():
    nest = "p=$(printf 'd/%.0s' $(seq 1000)); mkdir top"
    nest += "; for i in $(seq 8); do mkdir -p new/$p; mv top new/$p; mv new top; done"
    make_suite("deep", [f"{nest}; exit 3"], timeout_seconds=60)
    assert "a's reader exited with 3\n" in crosscheck("run deep --out deep.out", 1, 20)
    assert crosscheck("replay deep deep.out/finding-1", 1, 10) == "Fails: a's reader exited with 3\n"


a_reader_that_nests_folders_without_end_only_costs_its_time_limit()
eight_thousand_levels_are_removed()
