// Runs one of a member's commands, apart from every other run.
import exec
import io
import ./interruption { Interrupted }
import ./scratch
import ./suite { Limits }

// `suite_path` is absolute, since commands start in another folder.
pub data Shell { suite_path: Text, limits: Limits }

// `failed` says how, in words that can follow "the writer" or "the reader".
pub type Ending = printed(List<u8>) | failed(Text, Cause)

// `machine` is for a caller that goes on after a NotRun. Running out of time may be the machine's
// doing too, if it was busy. Two runs failed in the same way just if their causes are equal.
pub type Cause = command(Symptom) | time_limit | machine

// `wrong_output` is for a caller that judges what was printed.
pub type Symptom =
  | exited(Int)
  | killed(Int)
  | left_process
  | output_limit
  | used_terminal
  | broke_down
  | wrong_output

// This machine couldn't run the command. That's no member's fault.
pub data NotRun { reason: Text }

// `took` lasts until this program saw the command end, which is later if the program was busy.
data Execution { run: exec.RunResult, took: Duration }

// How long a command's helpers have to exit once it has, before they're killed.
const linger = 1s

// How much of a failed command's standard error is kept.
const last_words_bytes = 200

// These tell programs where to keep their caches, locks and temporary files. A reader that crashed
// would leave its lock for the next one, if any of them led to a folder that both use.
fn own_folder_variables(folder: Str) -> List<exec.Variable> {
  [
    exec.Variable { name: "HOME", value: folder },
    exec.Variable { name: "TMPDIR", value: folder },
    exec.Variable { name: "TMP", value: folder },
    exec.Variable { name: "TEMP", value: folder },
    exec.Variable { name: "TEMPDIR", value: folder },
    exec.Variable { name: "XDG_RUNTIME_DIR", value: folder },
    exec.Variable { name: "XDG_CACHE_HOME", value: "{folder}/.cache" },
    exec.Variable { name: "XDG_CONFIG_HOME", value: "{folder}/.config" },
    exec.Variable { name: "XDG_DATA_HOME", value: "{folder}/.local/share" },
    exec.Variable { name: "XDG_STATE_HOME", value: "{folder}/.local/state" },
  ]
}

fn Shell.start_options(self, folder: Path) -> exec.Start {
  claim if succeeds { result.folder == folder and result.group is :tree(_) }

  // A core file would take time and disk space from the runs beside this one.
  var limits: List<exec.ResourceLimit> = [exec.ResourceLimit { resource: :core, soft: 0, hard: 0 }]
  if @limits.memory_mib is some(mib) {
    limits.push(exec.ResourceLimit { resource: :heap, soft: mib << 20, hard: mib << 20 })
  }

  exec.Start {
    folder,
    env: own_folder_variables(io.real_path(folder))
      + [exec.Variable { name: "SUITE", value: @suite_path }],
    // A tree has its own process group, and nothing that the command starts outlives it.
    group: :tree(linger),
    limits,
    input_permit: exec.any_input(),
  }
}

// Runs `line` with `input` on a pipe of its own, in a new, empty folder that's then removed. So a
// crash leaves no process, and no lock or half-written file there, for a later run to meet.
fn Shell.execute(self, line: Str, input: [u8]) -> Execution {
  claim before exec.run(_, _, _, _, offered, _) { offered is some(bytes) and bytes == input }
  claim if succeeds {
    exec.run returned result.run
      or any exec.run(_, _, _, _, _, _) failed problem { problem.result == result.run }
  }

  scratch.with_folder(folder => {
    options = @start_options(folder)
    started = Clock.monotonic()
    run = exec.run(
      exec.any_program("sh", ["-c", line]),
      options,
      timeout: @limits.timeout_seconds,
      max_output_bytes: @limits.output_mib << 20,
      input: input,
    ) catch exec.RunError(e) {
      e.result
    }

    Execution { run, took: Clock.monotonic() - started }
  }) catch e {
    if e.reason is :canceled { fail Interrupted {} }
    fail NotRun { reason: e.unquoted() }
  }
}

// A command that kills its parent quickly enough looks like a failure to start. That mustn't end
// everyone's run, so the machine is only blamed if it can't run an empty command either.
fn Shell.is_working(self) -> Bool { @execute(":", []).run.status is :exited(0) }

fn last_words(errors: [u8]) -> Text {
  words = errors.trim_end()
  (whole, last_line) = words.cut_last('\n')
  line = (last_line else whole).utf8_lossy()
  if line.is_empty() { "" } else { ": {line.trim().first_bytes(last_words_bytes)}" }
}

spec fn Shell.has_ended_well(self, execution: Execution) -> Bool {
  execution.run.status is :exited(0)
    and execution.run.complete
    and execution.took <= @limits.timeout_seconds
}

fn Shell.ending(self, take execution: Execution) -> Ending {
  // Output only counts if the command ended well and in time, and all of it was read.
  claim if succeeds and result is :printed(output) {
    @has_ended_well(old execution) and output == (old execution).run.unchecked_output
  }

  // And then it does count.
  claim if @has_ended_well(old execution) { succeeds and result is :printed(_) }

  Execution { run, took } = take execution

  // `exec.run` accepts a command that overran while this program was too busy to stop it.
  status: exec.ExitStatus = if run.complete and took > @limits.timeout_seconds {
    :timed_out
  } else {
    run.status
  }

  (how, cause): (Text, Cause) = match status {
    :exited(0) if run.complete => return :printed(run.unchecked_output)
    :exited(0) => ("left a process running", :command(:left_process))
    :exited(code) => ("exited with {code}", :command(:exited(code)))
    :killed(signal) => ("was killed by signal {signal}", :command(:killed(signal)))
    :timed_out => ("took over {@limits.timeout_seconds}", :time_limit)
    :too_large => ("printed over {@limits.output_mib} MiB", :command(:output_limit))
    :needs_terminal => ("tried to use the terminal", :command(:used_terminal))
    :canceled => fail Interrupted {}
    :not_runnable => fail NotRun { reason: "sh isn't a program" }
    :failed(e) if @is_working() => ("broke down as it started ({e})", :command(:broke_down))
    :failed(e) => fail NotRun { reason: "sh: {e}" }
  }

  :failed("{how}{last_words(run.error)}", cause)
}

pub fn Shell.run(self, line: Str, input: [u8]) -> Ending {
  // Only the empty command that tests the machine gets any other input.
  claim before Shell.execute(_, started, offered) {
    (started == line and offered == input) or started == ":"
  }

  // A run that went well gives its output, and only one that didn't is a failure.
  claim if succeeds {
    any Shell.execute(_, started, offered) returned execution {
      started == line and offered == input and match result {
        :printed(output) => @has_ended_well(execution) and execution.run.unchecked_output == output
        :failed(_, _) => not @has_ended_well(execution)
      }
    }
  }

  @ending(@execute(line, input))
}
