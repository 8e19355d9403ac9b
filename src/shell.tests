import clock { FakeRandom }
import exec { FakeExec, FakeStreams, Script, Scripts }
import sim
import system { Disks, FakeDisk, FakeEnv }
import tasks
import unix { FakeProcess }

with Fs, Disk, Disks, FileInfo, FileControl = FakeDisk.new(),
  Exec, Scripts = FakeExec.new(),
  Net = FakeStreams.new(),
  Random = FakeRandom.new(),
  Process = FakeProcess.new(),
  Env = FakeEnv.new()

fn play(script: Script, limits: Limits = Limits {}) -> Ending {
  io.make_folders("/tmp")
  Exec.register("sh", script)
  Shell { suite_path: "/suite", limits }.run("decode --strict", "M8")
}

test "a command is given its input, and its output is kept" {
  expect play(Script { steps: [:read_to_end, :stderr("hm"), :stdout("[8]")] })
    == :printed("[8]".bytes)
  expect Exec.calls == [["sh", "-c", "decode --strict"]] and Exec.stdin_of(0) == "M8"
}

test "the right output doesn't excuse a bad exit, whose last words are kept" {
  script = Script { steps: [:stdout("[8]"), :stderr("Traceback\n  bad unit\n")], code: 3 }
  expect play(script) == :failed("exited with 3: bad unit", :command(:exited(3)))
}

test "a command that hangs is stopped, even if it ignores signals" {
  expect play(Script { steps: [:sleep(24h)], ignores_signals: true })
    == :failed("took over 10s", :time_limit)
}

test "a command that floods its output is stopped" {
  flood = Script { steps: [:stdout("x".repeat((1 << 20) + 1))] }
  expect play(flood, Limits { output_mib: 1 })
    == :failed("printed over 1 MiB", :command(:output_limit))
}

test "a shell that can't start is no fault of the member's" {
  expect play(Script { runnable: false }) fails NotRun { reason: "sh isn't a program" }
}

test "a command that's interrupted has neither failed nor been kept from running" {
  script = Script { steps: [:sleep(24h)] }
  expect tasks.cancel_when(() => play(script), () => { _ = tasks.sleep(1s) }) fails Interrupted {}
}

test "a start that breaks is the member's fault, unless an empty command's does too" {
  Exec.spawn.answer_next(:failed(:other))
  expect play(Script {})
    == :failed("broke down as it started (the system reported an error)", :command(:broke_down))

  for _ in 0..2 { Exec.spawn.answer_next(:failed(:other)) }
  expect play(Script {}) fails NotRun { reason: "sh: the system reported an error" }
}

test "each run has a folder of its own, which is gone afterward" {
  for _ in 0..2 { _ = play(Script {}) }
  folders = Exec.start_settings.filter_map(start => start.folder?.display())
  expect folders.size == 2 and folders[0] != folders[1]
  expect io.list_names("/tmp").is_empty()
}

type Seconds = Int where 0 <= it <= 20

// The program can be held up by another run's files or output, or by being paused.
test "however the program is held up, no command passes after its time limit" (
  needs: Seconds,
  held_from: Seconds,
  held_for: Seconds,
) {
  needed = Duration.from_seconds(needs) + 500ms
  (ending, _) = tasks.all(
    () => play(Script { steps: [:read_to_end, :sleep(needed), :stdout("[8]")] }),
    () => {
      _ = tasks.sleep(Duration.from_seconds(held_from))
      sim.block_core(Duration.from_seconds(held_for))
    },
  )

  if needed > 10s { expect ending == :failed("took over 10s", :time_limit) }
  if needed < 10s and held_from + held_for < 10 { expect ending == :printed("[8]".bytes) }
}
