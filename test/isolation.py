#!/usr/bin/env python3
"""Tries the built program on real commands that misbehave in every way that we know of."""
import json
import os
import pathlib
import signal
import subprocess
import time

PROGRAM = os.environ["PROGRAM"]
HERE = pathlib.Path.cwd()
SCRATCH = HERE / "scratch"
SCRATCH.mkdir()
os.environ.update(TMPDIR=str(SCRATCH), NOTES=str(HERE))

# The variables that tell a library where to keep its files, and where it goes if one isn't set.
PLACES = {
    "HOME": "",
    "XDG_CACHE_HOME": "$HOME/.cache",
    "XDG_CONFIG_HOME": "$HOME/.config",
    "XDG_DATA_HOME": "$HOME/.local/share",
    "XDG_STATE_HOME": "$HOME/.local/state",
    "XDG_RUNTIME_DIR": "",
    "TMP": "",
    "TEMP": "",
    "TEMPDIR": "",
}
USERS_FOLDER = HERE / "home"
USERS_FOLDER.mkdir()
os.environ.update({name: str(USERS_FOLDER) for name in PLACES})


def make_suite(name, members, sample, **limits):
    folder = HERE / name
    folder.mkdir()
    (folder / "sample").write_bytes(sample)
    listing = {
        "members": [{"name": n, "writer": w, "reader": r} for n, w, r in members],
        "samples": [{"file": "sample"}],
        "compare": "bytes",
        "limits": limits,
    }
    (folder / "suite.json").write_text(json.dumps(listing))
    return [PROGRAM, "run", name, "--out", f"{name}.out"]


def first_row(command, has_stray=False):
    done = subprocess.run(command, capture_output=True, text=True)
    assert done.returncode == 1, done.stderr

    # Only a development build prints a notice when it kills a process that a command left behind.
    notice = "Exec: a child started with group: :tree exited" if has_stray else None
    lines = done.stderr.splitlines()
    assert [line.partition(",")[0] for line in lines] in ([], [notice]), lines
    assert "aren't counted" not in done.stdout, done.stdout
    return done.stdout.splitlines()[3].split()[1:]


def is_running(pid_file):
    try:
        stat = pathlib.Path(f"/proc/{pid_file.read_text().split()[-1]}/stat").read_text()
    except FileNotFoundError:
        return False
    return stat.rpartition(") ")[2][0] != "Z"


def wild_readers_spare_the_others():
    wild = [
        "kill -SEGV $$",
        "kill -KILL 0",  # its whole process group
        "kill -KILL $PPID; exit 1",
        "kill -STOP $$",
        'touch lock "$TMPDIR/lock"; head -c 10 > /dev/null; exit 1',
        'rm -r "$TMPDIR"; exit 1',
        "trap '' TERM; exec sleep 60",
        "yes",
        "yes >&2",
        "setsid sh -c 'echo $$ > \"$NOTES/stray\"; exec sleep 60' > /dev/null 2>&1 & cat",
        "dd if=/dev/zero of=/dev/null bs=400M count=1 && cat",  # over the limit on memory
    ]
    careful = 'test ! -e lock && test ! -e "$TMPDIR/lock" && sleep 0.2 && cat'
    members = [("first", "cat", careful)]
    members += [(f"wild{at}", "false", line) for at, line in enumerate(wild)]
    members += [("hasty", "false", 'cat "$SUITE/sample"')]  # It needn't read all of its input.
    members += [("last", "false", careful)]

    # Far more than a pipe holds, so a reader that stops reading could block the others.
    sample = os.urandom(2 << 20)
    command = make_suite("wild", members, sample, timeout_seconds=4, output_mib=8, memory_mib=200)
    row = first_row(command + ["--jobs", "14"], has_stray=True)
    assert row == ["1/1"] + ["0/1"] * len(wild) + ["1/1", "1/1"], row
    assert not is_running(HERE / "stray")


def a_crash_leaves_no_lock_for_the_next_reader():
    for name, default in PLACES.items():
        lock = f'dir="${{{name}:-{default}}}"; mkdir -p "$dir" && mkdir "$dir/.pdx.lock" || exit 1'
        crashes, tidy = f"{lock}; kill -SEGV $$", f'{lock}; cat; rmdir "$dir/.pdx.lock"'
        for jobs in "1", "2":
            members = [("a", "cat", crashes), ("b", "cat", tidy)]
            row = first_row(make_suite(f"{name}-{jobs}", members, b"x") + ["--jobs", jobs])
            assert row == ["0/1", "1/1"], (name, row)
            report = (HERE / f"{name}-{jobs}.out/report.txt").read_text()
            assert "a's reader" in report and "b's" not in report, report

    assert not list(USERS_FOLDER.iterdir())


def a_crash_gives_the_next_reader_no_extra_time():
    # Clearing up after the crash keeps the program busy while the other's time runs out.
    messy = "sleep 2.9 & seq 100000 | xargs touch; wait; kill -SEGV $$"
    members = [("a", "cat", messy), ("b", "false", "sleep 3.05; cat")]
    command = make_suite("messy", members, b"x", timeout_seconds=3)
    row = first_row(command + ["--jobs", "2"])
    assert row == ["0/1", "0/1"], row


def readers_get_the_same_random_bytes():
    reader = 'sha256sum >> "$NOTES/sums"'
    members = [("a", "head -c 3000000 /dev/urandom", reader)]
    members += [(name, "false", reader) for name in "bcd"]
    assert first_row(make_suite("random", members, b"x")) == ["0/1"] * 4

    saved = [path.read_bytes() for path in HERE.glob("random.out/*/written")]
    sums = (HERE / "sums").read_bytes().splitlines(keepends=True)
    assert len(sums) == 8 and len(set(sums)) == 1, sums
    assert saved and all(
        subprocess.run("sha256sum", input=written, capture_output=True).stdout == sums[0]
        for written in saved
    )


def an_interruption_cleans_up():
    reader = """trap '' TERM; cd "$NOTES"; echo $$ > pid.new; mv pid.new pid; sleep 60"""
    running = subprocess.Popen(make_suite("stopped", [("a", "cat", reader)], b"x"))
    while not (HERE / "pid").exists():
        assert running.poll() is None
        time.sleep(0.05)

    running.send_signal(signal.SIGTERM)
    assert running.wait(30) == -signal.SIGTERM
    assert not is_running(HERE / "pid") and not (HERE / "stopped.out").exists()


wild_readers_spare_the_others()
a_crash_leaves_no_lock_for_the_next_reader()
a_crash_gives_the_next_reader_no_extra_time()
readers_get_the_same_random_bytes()
an_interruption_cleans_up()
assert not list(SCRATCH.iterdir())
