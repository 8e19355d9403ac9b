#!/usr/bin/env python3
"""Tries the built program on real commands that misbehave in every way that we know of."""
import os
import pathlib
import subprocess

from harness import TOP, Member, Sample, check, crosscheck, is_running, make_suite

# The variables that tell a library where to keep its files, and where it goes if one isn't set.
PLACES = {
    "HOME": "",
    "XDG_CACHE_HOME": "$HOME/.cache",
    "XDG_CONFIG_HOME": "$HOME/.config",
    "XDG_DATA_HOME": "$HOME/.local/share",
    "XDG_STATE_HOME": "$HOME/.local/state",
    "XDG_RUNTIME_DIR": "",
    "TMP": "",
    "TEMP": "",
    "TEMPDIR": "",
}
USERS_FOLDER = TOP / "home"
USERS_FOLDER.mkdir()
os.environ.update({name: str(USERS_FOLDER) for name in PLACES})


def first_row(members, sample, *options, name="suite", has_stray=False, **limits):
    """Runs a suite with one sample, and returns the cells of its first writer."""
    make_suite(members, [Sample("sample", sample)], name, compare="bytes", **limits)
    done = crosscheck("run", name, "--out", f"{name}.out", *options)
    assert done.exit_code == 1, done.stderr

    # Only a development build prints a notice when it kills a process that a command left behind.
    notice = "Exec: a child started with group: :tree exited" if has_stray else None
    lines = done.stderr.splitlines()
    assert [line.partition(",")[0] for line in lines] in ([], [notice]), lines
    assert "aren't counted" not in done.stdout, done.stdout
    return done.stdout.splitlines()[3].split()[1:]


@check
def wild_readers_spare_the_others():
    wild = [
        "kill -SEGV $$",
        "kill -KILL 0",  # its whole process group
        "kill -KILL $PPID; exit 1",
        "kill -STOP $$",
        'touch lock "$TMPDIR/lock"; head -c 10 > /dev/null; exit 1',
        'rm -r "$TMPDIR"; exit 1',
        "trap '' TERM; exec sleep 60",
        "yes",
        "yes >&2",
        "setsid sh -c 'echo $$ > \"$NOTES/stray\"; exec sleep 60' > /dev/null 2>&1 & cat",
        "dd if=/dev/zero of=/dev/null bs=400M count=1 && cat",  # over the limit on memory
    ]
    careful = 'test ! -e lock && test ! -e "$TMPDIR/lock" && sleep 0.2 && cat'
    members = [Member("first", "cat", careful)]
    members += [Member(f"wild{at}", "false", line) for at, line in enumerate(wild)]
    members += [Member("hasty", "false", 'cat "$SUITE/sample"')]  # It needn't read all its input.
    members += [Member("last", "false", careful)]

    # Far more than a pipe holds, so a reader that stops reading could block the others.
    sample = os.urandom(2 << 20)
    limits = {"timeout_seconds": 4, "output_mib": 8, "memory_mib": 200}
    row = first_row(members, sample, "--jobs", "14", has_stray=True, **limits)
    assert row == ["1/1"] + ["0/1"] * len(wild) + ["1/1", "1/1"], row
    assert not is_running("stray")


@check
def a_crash_leaves_no_lock_for_the_next_reader():
    for name, default in PLACES.items():
        lock = f'dir="${{{name}:-{default}}}"; mkdir -p "$dir" && mkdir "$dir/.pdx.lock" || exit 1'
        crashes, tidy = f"{lock}; kill -SEGV $$", f'{lock}; cat; rmdir "$dir/.pdx.lock"'
        for jobs in "1", "2":
            members = [Member("a", "cat", crashes), Member("b", "cat", tidy)]
            row = first_row(members, b"x", "--jobs", jobs, name=f"{name}-{jobs}")
            assert row == ["0/1", "1/1"], (name, row)
            report = pathlib.Path(f"{name}-{jobs}.out/report.txt").read_text()
            assert "a's reader" in report and "b's" not in report, report

    assert not list(USERS_FOLDER.iterdir())


@check
def a_crash_gives_the_next_reader_no_extra_time():
    # Clearing up after the crash keeps the program busy while the other's time runs out.
    messy = "sleep 2.9 & seq 100000 | xargs touch; wait; kill -SEGV $$"
    members = [Member("a", "cat", messy), Member("b", "false", "sleep 3.05; cat")]
    row = first_row(members, b"x", "--jobs", "2", timeout_seconds=3)
    assert row == ["0/1", "0/1"], row


@check
def readers_get_the_same_random_bytes():
    reader = 'sha256sum >> "$NOTES/sums"'
    members = [Member("a", "head -c 3000000 /dev/urandom", reader)]
    members += [Member(name, "false", reader) for name in "bcd"]
    assert first_row(members, b"x") == ["0/1"] * 4

    saved = [path.read_bytes() for path in pathlib.Path("suite.out").glob("*/written")]
    sums = pathlib.Path("sums").read_bytes().splitlines(keepends=True)
    assert len(sums) == 8 and len(set(sums)) == 1, sums
    assert saved and all(
        subprocess.run("sha256sum", input=written, capture_output=True).stdout == sums[0]
        for written in saved
    )
