"""What the scripts share: named checks, suites on disk, and runs of the built program."""
import collections
import json
import os
import pathlib
import subprocess
import textwrap

PROGRAM = os.environ["PROGRAM"]
TOP = pathlib.Path.cwd()

# The program makes its commands' folders here.
SCRATCH = TOP / "scratch"
SCRATCH.mkdir()
os.environ["TMPDIR"] = str(SCRATCH)

Member = collections.namedtuple("Member", "name writer reader known", defaults=["cat", "cat", None])
Sample = collections.namedtuple("Sample", "file contents features", defaults=[None])
Outcome = collections.namedtuple("Outcome", "exit_code stdout stderr")


def check(function):
    """Runs a check at once, in a new folder that commands know as $NOTES."""
    folder = TOP / function.__name__
    folder.mkdir()
    os.chdir(folder)
    os.environ["NOTES"] = str(folder)
    function()
    assert_no_scratch()


def assert_no_scratch():
    left = list(SCRATCH.iterdir())
    assert not left, left


def write_files(folder, files):
    """`files` has text or bytes, by name."""
    folder = pathlib.Path(folder)
    folder.mkdir()
    for name, contents in files.items():
        (folder / name).write_bytes(contents.encode() if isinstance(contents, str) else contents)


def read_files(folder):
    """Returns the text of every file below a folder, by its path from there."""
    paths = [path for path in pathlib.Path(folder).rglob("*") if path.is_file()]
    return {str(path.relative_to(folder)): path.read_bytes().decode() for path in paths}


def make_suite(members, samples, folder="suite", compare=None, **limits):
    """Whatever isn't given is left out of suite.json."""

    def given(**fields):
        return {name: value for name, value in fields.items() if value is not None}

    listing = given(
        members=[given(**member._asdict()) for member in members],
        samples=[given(file=sample.file, features=sample.features) for sample in samples],
        compare=compare,
        limits=limits or None,
    )
    files = {sample.file: sample.contents for sample in samples}
    write_files(folder, {**files, "suite.json": json.dumps(listing)})


def make_example(file, sample, writer, reader, written, failure="exited with 4"):
    """Saves an example in the folder `found`. One without a reader has no bytes."""
    listing = {"sample": file, "writer": writer, "reader": reader, "failure": failure}
    files = {"example.json": json.dumps(listing), "sample": sample}
    write_files("found", {**files, "written": written} if reader else files)


def crosscheck(*arguments, prefix=(), seconds=None):
    """Runs the program to its end. `prefix` is a command to run it under."""
    done = subprocess.run([*prefix, PROGRAM, *arguments], capture_output=True, timeout=seconds)
    return Outcome(done.returncode, done.stdout.decode(), done.stderr.decode())


def start(*arguments, stdout=subprocess.PIPE, stderr=subprocess.PIPE):
    return subprocess.Popen([PROGRAM, *arguments], stdout=stdout, stderr=stderr)


def process_stat(pid):
    """The fields of a process's stat file that follow its name."""
    return pathlib.Path(f"/proc/{pid}/stat").read_text().rpartition(") ")[2].split()


def seconds_computing(running):
    """The program's own time, without its commands', whatever else shares the machine."""
    return int(process_stat(running.pid)[11]) / os.sysconf("SC_CLK_TCK")


def is_running(pid_file):
    """Whether the process that last wrote its id to this file is still alive."""
    try:
        return process_stat(pathlib.Path(pid_file).read_text().split()[-1])[0] != "Z"
    except FileNotFoundError:
        return False


def expect(outcome, exit_code, stdout, stderr=""):
    assert outcome == (exit_code, stdout, stderr), outcome


def expect_report(*options, exit_code, report, out="out"):
    """Runs the suite. `report` may be indented, and starts after the first line."""
    printed = "Samples that came back\n" + textwrap.dedent(report)
    expect(crosscheck("run", "suite", "--out", out, *options), exit_code, printed)
    assert pathlib.Path(out, "report.txt").read_text() == printed


def expect_saved(failures, examples, out="out"):
    """Compares all that a run saved but its report, byte for byte. `failures` are lines, and each
    example is a Sample, its writer and reader, how it failed and the bytes that were written."""
    expected = {"failures.txt": "".join(f"{line}\n" for line in failures)}
    for number, (sample, writer, reader, failure, written) in enumerate(examples, 1):
        listing = {"sample": sample.file, "writer": writer, "reader": reader, "failure": failure}
        expected[f"finding-{number}/example.json"] = json.dumps(listing, indent=2) + "\n"
        expected[f"finding-{number}/sample"] = sample.contents
        expected[f"finding-{number}/written"] = written

    saved = read_files(out)
    del saved["report.txt"]
    assert saved == expected, saved
