// crosscheck run SUITE --out FOLDER [--jobs N]
import cli
import cores
import file_details
import io
import system
import ./diagnosis
import ./examples
import ./report
import ./shell { Shell }
import ./suite
import ./trial { Trial }

// Pipes each member's writer into every member's reader, and says which side needs fixing.
data Options { command: Command }

type Command =
  | run(suite: cli.File, RunOptions)  // try every pair on every sample

data RunOptions {
  out: cli.File,  // a new folder, for the report and the examples
  jobs: Jobs?,    // how many commands to run at once (default: one for each core)
}

type Jobs = Int where it >= 1

Options is cli.Cli { command as "COMMAND" }
RunOptions is cli.Cli { out as "-o --out FOLDER", jobs as "-j --jobs" }

// Returns the report and the number of findings.
fn fill_folder(out: Path, trial: Trial) -> (Text, Int) {
  found = trial.run((sample, writer, written) => examples.hold(out, sample, writer, written))
  findings = diagnosis.diagnose(trial.suite.samples, found)
  examples.save_all(out, trial.suite, findings)
  text = report.text(trial.suite, found, findings)

  // This comes last, so that a folder with a report in it is complete.
  io.save("{out}/report.txt", text)
  (text, findings.size)
}

fn run(folder: Path, out: Path, jobs: Int) -> u8 {
  loaded = suite.load(folder)
  runner = Shell { suite_path: io.real_path(folder), limits: loaded.limits }

  // This fails if the folder exists, so nothing that was there is replaced or removed.
  file_details.make_folder(out, 0o777)
  (text, finding_count) = fill_folder(out, Trial { suite: loaded, shell: runner, jobs }) catch e {
    as_cleanup(() => io.remove_tree(out))
    fail e
  }

  io.write_stdout(text)
  if finding_count == 0 { 0 } else { 1 }
}

fn complain(message: Str) -> u8 { io.report(2, "crosscheck: {system.unquoted_line(message)}") }

fn main() -> u8 {
  options = cli.read<Options>("crosscheck") catch e { return cli.report(e) }
  :run(folder, run_options) = options.command
  run(folder.path(), run_options.out.path(), run_options.jobs else cores.count()) catch e {
    match e {
      suite.Invalid(invalid) => complain(invalid.message)
      shell.NotRun(not_run) => complain("couldn't run a command: {not_run.reason}")
      io.Error(failure) => complain(failure.unquoted())
    }
  }
}
