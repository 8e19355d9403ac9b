// crosscheck run SUITE --out FOLDER [--jobs N]
// crosscheck replay SUITE EXAMPLE [--rewrite]
// crosscheck shrink SUITE EXAMPLE --out FOLDER [--jobs N] [--tries N]
//
// Exits with 0 if all is well, with 1 if a member's command is at fault, and with 2 if it can't
// tell. `run` doesn't count a fault that the suite lists as known.
import cli
import cores
import file_details
import io
import sockets
import system
import tasks
import ./diagnosis
import ./examples { Example }
import ./interruption { Interrupted }
import ./known
import ./output { Outcome }
import ./replay
import ./report
import ./shell { NotRun, Shell }
import ./shrink { Shrunk }
import ./suite { Invalid, Suite }
import ./trial { Trial }
import ./unsteady

// Pipes each member's writer into every member's reader, and says which side needs fixing.
data Options { command: Command }

type Command =
  | run(suite: cli.File, RunOptions)                           // try every pair on every sample
  | replay(suite: cli.File, example: cli.File, ReplayOptions)  // try one finding's example again
  | shrink(suite: cli.File, example: cli.File, ShrinkOptions)  // cut an example down

data RunOptions {
  out: cli.File,  // a new folder, for the report and the examples
  jobs: Jobs?,    // how many commands to run at once (default: one for each core)
}

data ReplayOptions {
  rewrite: Bool,  // run the writer again, in place of using the bytes that were saved
}

data ShrinkOptions {
  out: cli.File,        // a new folder, for the smaller example
  jobs: Jobs?,          // how many commands to run at once (default: one for each core)
  tries: Tries = 2000,  // how many smaller samples may be tried
}

type Jobs = Int where it >= 1
type Tries = Int where it >= 1

Options is cli.Cli { command as "COMMAND" }
RunOptions is cli.Cli { out as "-o --out FOLDER", jobs as "-j --jobs" }
ReplayOptions is cli.Cli
ShrinkOptions is cli.Cli { out as "-o --out FOLDER", jobs as "-j --jobs" }

fn prepare(folder: Path, suite: Suite, jobs: Int) -> Trial {
  shell = Shell { suite_path: io.real_path(folder), limits: suite.limits }
  Trial { suite, shell, jobs }
}

fn run_into(out: Path, trial: Trial, folders: report.Folders) -> Outcome {
  // The examples and the report are made of one trial's evidence, and of its diagnosis. The exit
  // code is only 0 if all of the findings are known.
  claim if succeeds {
    any Trial.run(ran, held_in) returned found {
      ran == trial
        and held_in == out
        and any diagnosis.diagnose(samples, judged, _) returned diagnosed {
          findings = diagnosed + unsteady.findings(found)
          samples == trial.suite.samples
            and judged == found
            and examples.save_all(out, trial.suite, findings) returned _
            and (any io.save(_, saved, _) returned _ {
              saved == report.all_failures(trial.suite, found).bytes
            })
            and report.text(trial.suite, found, findings, folders) returned result.text
            and (result.exit_code == 0)
              == findings.all(finding => known.covers(trial.suite, finding))
        }
    }
  }

  claim Trial.run.calls.size <= 1
  claim if succeeds {
    any io.save(_, saved, _) returned _ { saved == result.text.bytes }
  }

  found = trial.run(out)

  // The search never waits, so it only hears of a signal by being on another thread.
  blamed = cores.compute(() => diagnosis.diagnose(trial.suite.samples, found))
    else fail Interrupted {}
  findings = blamed + unsteady.findings(found)
  examples.save_all(out, trial.suite, findings)
  io.save("{out}/failures.txt", report.all_failures(trial.suite, found))
  text = report.text(trial.suite, found, findings, folders)

  // This comes last, so that a folder with a report in it is complete.
  io.save("{out}/report.txt", text)
  are_all_known = findings.all(finding => known.covers(trial.suite, finding))
  Outcome { text, exit_code: if are_all_known { 0 } else { 1 } }
}

fn run_suite(folder: Path, out: Path, jobs: Int) -> u8 {
  // Nothing is put in `out` unless this run made that folder.
  claim before run_into(filled, _, _) { file_details.make_folder(filled, _, _) returned _ }

  // What's printed is the report, and the exit code is the one that goes with it.
  claim if succeeds {
    any run_into(_, _, _) returned outcome {
      io.printed() == outcome.text.bytes and result == outcome.exit_code
    }
  }

  suite = Suite.load(folder)
  trial = prepare(folder, suite, jobs)
  folders = report.Folders { suite: folder.display(), out: out.display() }
  output.with_folder(out, () => run_into(out, trial, folders))
}

fn replay_example(folder: Path, example: Path, rewrite: Bool) -> u8 {
  claim before replay.run(_, saved, afresh) {
    afresh == rewrite and examples.load(example) returned saved
  }

  claim if succeeds {
    any replay.run(_, _, _) returned outcome { (result == 0) == not outcome.has_failed() }
  }

  suite = Suite.load(folder)
  outcome = replay.run(prepare(folder, suite, 1), examples.load(example), rewrite)
  io.write_stdout(report.replay_summary(outcome))
  if outcome.has_failed() { 1 } else { 0 }
}

fn shrink_into(
  out: Path,
  trial: Trial,
  saved: Example,
  max_tries: Int,
  folders: report.Folders,
) -> Outcome {
  // It exits with 1 if it saved an example, and otherwise gives the folder up.
  claim if succeeds {
    any shrink.run(ran, given, limit) returned found {
      ran == trial
        and given == saved
        and limit == max_tries
        and if found is some(shrunk) {
          examples.save(out, shrunk.example) returned _ and result.exit_code == 1 and result.is_kept
        } else {
          examples.save never called and result.exit_code == 0 and not result.is_kept
        }
    }
  }

  shrunk = shrink.run(trial, saved, max_tries)
    else return Outcome { text: report.nothing_to_shrink, exit_code: 0, is_kept: false }
  examples.save(out, shrunk.example)
  Outcome { text: report.shrink_summary(saved, shrunk, folders), exit_code: 1 }
}

fn shrink_example(folder: Path, example: Path, options: ShrinkOptions) -> u8 {
  // Nothing is put in the folder unless this run made it.
  claim before shrink_into(filled, _, saved, max_tries, _) {
    file_details.make_folder(filled, _, _) returned _
      and examples.load(example) returned saved
      and max_tries == options.tries
  }

  claim if succeeds {
    any shrink_into(filled, _, _, _, _) returned outcome {
      result == outcome.exit_code and (outcome.is_kept or io.remove_tree(filled) returned _)
    }
  }

  out = options.out.path()
  suite = Suite.load(folder)
  trial = prepare(folder, suite, options.jobs else cores.count())
  saved = examples.load(example)
  folders = report.Folders { suite: folder.display(), out: out.display() }
  output.with_folder(out, () => shrink_into(out, trial, saved, options.tries, folders))
}

fn perform(command: Command) -> u8 {
  match command {
    :run(folder, options) =>
      run_suite(folder.path(), options.out.path(), options.jobs else cores.count())
    :replay(folder, example, options) =>
      replay_example(folder.path(), example.path(), options.rewrite)
    :shrink(folder, example, options) => shrink_example(folder.path(), example.path(), options)
  }
}

fn complain(message: Str) -> u8 { io.report(2, "crosscheck: {system.unquoted_line(message)}") }

fn perform_or_complain(command: Command) -> u8 {
  perform(command) catch e {
    // An interruption makes whatever was under way fail, which isn't worth reporting.
    if tasks.is_canceled() { return 2 }
    match e {
      Invalid(invalid) => complain(invalid.message)
      NotRun(not_run) => complain("couldn't run a command: {not_run.reason}")
      io.Error(failure) => complain(failure.unquoted())
      Interrupted(_) => complain("interrupted")
    }
  }
}

fn main() -> u8 {
  options = cli.read<Options>("crosscheck") catch e { return cli.report(e) }

  // A signal cancels the work, which then needs time to stop its commands and remove its folders.
  // That takes as long as the commands' leavings need, and a second Ctrl-C cuts it short.
  (exit_code, received) = sockets.until_signal([:int, :term, :hup], forever, () => {
    perform_or_complain(options.command)
  })

  if received is some(signal) { Signals.exit_with_signal(signal) }
  exit_code
}
