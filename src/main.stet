// crosscheck run SUITE [--jobs N]
import cli
import cores
import io
import system
import ./diagnosis
import ./report
import ./shell { Shell }
import ./suite
import ./trial { Trial }

// Pipes each member's writer into every member's reader, and says which side needs fixing.
data Options { command: Command }

type Command =
  | run(suite: cli.File, RunOptions)  // try every pair on every sample

data RunOptions {
  jobs: Jobs?,  // how many commands to run at once (default: one for each core)
}

type Jobs = Int where it >= 1

Options is cli.Cli { command as "COMMAND" }
RunOptions is cli.Cli { jobs as "-j --jobs" }

fn run(folder: Path, options: RunOptions) -> u8 {
  loaded = suite.load(folder)
  runner = Shell { suite_path: io.real_path(folder), limits: loaded.limits }
  found = Trial { suite: loaded, shell: runner, jobs: options.jobs else cores.count() }.run()
  findings = diagnosis.diagnose(loaded.samples, found)
  io.write_stdout(report.text(loaded, found, findings))
  if findings.is_empty() { 0 } else { 1 }
}

fn complain(message: Str) -> u8 { io.report(2, "crosscheck: {system.unquoted_line(message)}") }

fn main() -> u8 {
  options = cli.read<Options>("crosscheck") catch e { return cli.report(e) }
  :run(folder, run_options) = options.command
  run(folder.path(), run_options) catch e {
    match e {
      suite.Invalid(invalid) => complain(invalid.message)
      shell.NotRun(not_run) => complain("couldn't run a command: {not_run.reason}")
      io.Error(failure) => complain(failure.unquoted())
    }
  }
}
