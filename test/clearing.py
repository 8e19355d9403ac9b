#!/usr/bin/env python3
"""Checks that the built program clears up after real commands, and does it quickly."""
import os
import pathlib
import random
import resource
import subprocess

from harness import Member, Sample, assert_no_scratch, check, crosscheck, make_suite

PLAIN = [Sample("plain.json", "{}\n")]

# Root ignores modes, so it gives up that right, and stays the same user.
RIGHTS = "-dac_override,-dac_read_search,-fowner"
PLAINLY = ["setpriv", f"--bounding-set={RIGHTS}", f"--inh-caps={RIGHTS}"] if os.geteuid() == 0 else []


def run_plainly(line, exit_code, seconds=60):
    """Returns what it printed, which has to be in time, with no complaint and nothing left."""
    done = crosscheck(*line.split(), prefix=PLAINLY, seconds=seconds)
    assert (done.exit_code, done.stderr) == (exit_code, ""), done
    assert_no_scratch()
    return done.stdout


def plant(path, seed, depth, size=8000):
    """Makes about `size` entries in `depth` levels, where any of a level's folders leads on."""
    rng = random.Random(seed)
    path.mkdir()
    level = os.open(path, os.O_RDONLY)
    for _ in range(depth):
        names = [f"{at}{'x' * rng.choice([0, 1, 200])}" for at in range(size // depth)]
        onward = rng.choice(names)
        for name in names:
            if name == onward or rng.random() < 0.5:
                os.mkdir(name, dir_fd=level)
            else:
                os.mknod(name, dir_fd=level)
        below = os.open(onward, os.O_RDONLY, dir_fd=level)
        os.close(level)
        level = below
    os.close(level)


def processor_seconds(work):
    """What the children use, which depends less on a busy machine than the time that passes."""
    before = sum(resource.getrusage(resource.RUSAGE_CHILDREN)[:2])
    work()
    return sum(resource.getrusage(resource.RUSAGE_CHILDREN)[:2]) - before


@check
def a_reader_that_nests_folders_without_end_only_costs_its_time_limit():
    loop = "import os\nwhile True: os.mkdir('part'); os.chdir('part')"
    make_suite([Member("a", reader=f'python3 -c "{loop}"')], PLAIN, timeout_seconds=1)
    assert "a's reader took over 1s\n" in run_plainly("run suite --out out", 1, 30)


@check
def eight_thousand_levels_are_removed():
    nest = "p=$(printf 'd/%.0s' $(seq 1000)); mkdir top"
    nest += "; for i in $(seq 8); do mkdir -p new/$p; mv top new/$p; mv new top; done"
    make_suite([Member("a", reader=f"{nest}; exit 3")], PLAIN, timeout_seconds=60)
    assert "a's reader exited with 3\n" in run_plainly("run suite --out out", 1, 20)
    assert run_plainly("replay suite out/finding-1", 1, 10) == "Fails: a's reader exited with 3\n"


@check
def read_only_folders_are_removed_and_what_they_link_to_is_spared():
    links = 'ln -s "$SUITE/ref" pkg/x/link; ln "$SUITE/ref/f" pkg/x/hard'
    readers = [
        "cp /bin/sh pkg/x/f; chmod -R a-w pkg",
        "chmod 000 pkg/x pkg .",
        f"{links}; chmod 000 pkg/x; chmod 555 pkg .",
    ]
    for at, reader in enumerate(readers):
        members = [Member("a"), Member("b", reader=f"set -e; mkdir -p pkg/x; {reader}; cat")]
        make_suite(members, PLAIN, f"locked{at}")
        ref = pathlib.Path(f"locked{at}/ref")
        ref.mkdir()
        (ref / "f").write_text("keep\n")
        (ref / "f").chmod(0o444)
        ref.chmod(0o555)
        assert "No findings" in run_plainly(f"run locked{at} --out locked{at}.out", 0)
        assert [path.stat().st_mode & 0o777 for path in (ref, ref / "f")] == [0o555, 0o444]
        assert (ref / "f").read_text() == "keep\n"
        ref.chmod(0o755)


@check
def whatever_is_left_clearing_up_costs_about_what_rm_does():
    # The reader's first try takes a tree that's ready made, so that making it isn't counted.
    taking = 'test ! -e "$SUITE/tree" || mv "$SUITE/tree" .; exit 3'
    make_suite([Member("a", reader=taking), Member("b")], PLAIN)
    run_plainly("run suite --out found", 1)
    tree = pathlib.Path("suite/tree")
    lines = [
        "run suite --out out{}",
        "replay suite found/finding-1",
        "shrink suite found/finding-1 --out out{}",
    ]
    for seed, depth in enumerate([1, 20, 400, 8000, 4000, 8000]):
        plant(tree, seed, depth)
        by_rm = processor_seconds(lambda: subprocess.run(["rm", "-rf", tree], check=True))
        plant(tree, seed, depth)
        line = lines[seed % 3].format(seed)
        by_us = processor_seconds(lambda: run_plainly(line, 1))
        assert not tree.exists() and by_us < 4 * by_rm + 0.5, (line, depth, by_us, by_rm)
