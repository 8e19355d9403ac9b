#!/usr/bin/env python3
"""Checks that the built program clears up after real commands, and does it quickly."""
import json
import os
import pathlib
import random
import resource
import subprocess

PROGRAM = os.environ["PROGRAM"]
HERE = pathlib.Path.cwd()
SCRATCH = HERE / "scratch"
SCRATCH.mkdir()

# Root ignores modes, so it gives up that right, and stays the same user.
RIGHTS = "-dac_override,-dac_read_search,-fowner"
PLAINLY = ["setpriv", f"--bounding-set={RIGHTS}", f"--inh-caps={RIGHTS}"] if os.geteuid() == 0 else []


def make_suite(name, readers, **limits):
    folder = HERE / name
    folder.mkdir()
    (folder / "plain.json").write_text("{}\n")
    listing = {
        "members": [{"name": n, "writer": "cat", "reader": r} for n, r in zip("ab", readers)],
        "samples": [{"file": "plain.json"}],
        "limits": limits,
    }
    (folder / "suite.json").write_text(json.dumps(listing))


def crosscheck(line, exit_code, seconds=60):
    """Returns what it printed, which has to be in time, with no complaint and nothing left."""
    done = subprocess.run(
        [*PLAINLY, PROGRAM, *line.split()],
        env={**os.environ, "TMPDIR": str(SCRATCH)},
        capture_output=True,
        text=True,
        timeout=seconds,
    )
    assert (done.returncode, done.stderr) == (exit_code, ""), done
    assert not list(SCRATCH.iterdir())
    return done.stdout


def a_reader_that_nests_folders_without_end_only_costs_its_time_limit():
    loop = "import os\nwhile True: os.mkdir('part'); os.chdir('part')"
    make_suite("endless", [f'python3 -c "{loop}"'], timeout_seconds=1)
    assert "a's reader took over 1s\n" in crosscheck("run endless --out endless.out", 1, 30)


def eight_thousand_levels_are_removed():
    nest = "p=$(printf 'd/%.0s' $(seq 1000)); mkdir top"
    nest += "; for i in $(seq 8); do mkdir -p new/$p; mv top new/$p; mv new top; done"
    make_suite("deep", [f"{nest}; exit 3"], timeout_seconds=60)
    assert "a's reader exited with 3\n" in crosscheck("run deep --out deep.out", 1, 20)
    assert crosscheck("replay deep deep.out/finding-1", 1, 10) == "Fails: a's reader exited with 3\n"


def read_only_folders_are_removed_and_what_they_link_to_is_spared():
    links = 'ln -s "$SUITE/ref" pkg/x/link; ln "$SUITE/ref/f" pkg/x/hard'
    readers = [
        "cp /bin/sh pkg/x/f; chmod -R a-w pkg",
        "chmod 000 pkg/x pkg .",
        f"{links}; chmod 000 pkg/x; chmod 555 pkg .",
    ]
    for at, reader in enumerate(readers):
        make_suite(f"locked{at}", ["cat", f"set -e; mkdir -p pkg/x; {reader}; cat"])
        ref = HERE / f"locked{at}/ref"
        ref.mkdir()
        (ref / "f").write_text("keep\n")
        (ref / "f").chmod(0o444)
        ref.chmod(0o555)
        assert "No findings" in crosscheck(f"run locked{at} --out locked{at}.out", 0)
        assert [path.stat().st_mode & 0o777 for path in (ref, ref / "f")] == [0o555, 0o444]
        assert (ref / "f").read_text() == "keep\n"
        ref.chmod(0o755)


def plant(path, seed, depth, size=8000):
    """Makes about `size` entries in `depth` levels, where any of a level's folders leads on."""
    rng = random.Random(seed)
    path.mkdir()
    level = os.open(path, os.O_RDONLY)
    for _ in range(depth):
        names = [f"{at}{'x' * rng.choice([0, 1, 200])}" for at in range(size // depth)]
        onward = rng.choice(names)
        for name in names:
            if name == onward or rng.random() < 0.5:
                os.mkdir(name, dir_fd=level)
            else:
                os.mknod(name, dir_fd=level)
        below = os.open(onward, os.O_RDONLY, dir_fd=level)
        os.close(level)
        level = below
    os.close(level)


def processor_seconds(work):
    """What the children use, which depends less on a busy machine than the time that passes."""
    before = sum(resource.getrusage(resource.RUSAGE_CHILDREN)[:2])
    work()
    return sum(resource.getrusage(resource.RUSAGE_CHILDREN)[:2]) - before


def whatever_is_left_clearing_up_costs_about_what_rm_does():
    # The reader's first try takes a tree that's ready made, so that making it isn't counted.
    make_suite("shapes", ['test ! -e "$SUITE/tree" || mv "$SUITE/tree" .; exit 3', "cat"])
    crosscheck("run shapes --out found", 1)
    tree = HERE / "shapes/tree"
    lines = [
        "run shapes --out out{}",
        "replay shapes found/finding-1",
        "shrink shapes found/finding-1 --out out{}",
    ]
    for seed, depth in enumerate([1, 20, 400, 8000, 4000, 8000]):
        plant(tree, seed, depth)
        by_rm = processor_seconds(lambda: subprocess.run(["rm", "-rf", tree], check=True))
        plant(tree, seed, depth)
        line = lines[seed % 3].format(seed)
        by_us = processor_seconds(lambda: crosscheck(line, 1))
        assert not tree.exists() and by_us < 4 * by_rm + 0.5, (line, depth, by_us, by_rm)


a_reader_that_nests_folders_without_end_only_costs_its_time_limit()
eight_thousand_levels_are_removed()
read_only_folders_are_removed_and_what_they_link_to_is_spared()
whatever_is_left_clearing_up_costs_about_what_rm_does()
