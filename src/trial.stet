// Runs every writer on every sample, and fans its bytes out to every reader.
import tasks
import ./compare
import ./evidence { Delivery, Evidence, Failure, Verdict }
import ./examples
import ./interruption
import ./shell { Cause, Ending, NotRun, Shell }
import ./suite { Suite }

// How many more tries a command gets, once it has failed and then passed.
const extra_tries = 5

// `jobs` is how many commands may run at once.
pub data Trial { suite: read Suite, shell: Shell, jobs: Int }

// A writer may print anything, but a reader has to print this canonical spelling of the sample.
pub type Wanted = anything | sample([u8])

// What a command's tries on one input come to. `ending` is that of the first try if it went well,
// and otherwise of the second. If the command both failed and passed, then `unsteady` has the
// failure that counts, or else `false_alarm` has the one that doesn't.
pub data Run { ending: Ending, unsteady: Text? = none, false_alarm: Text? = none }

// The failure that counts against the command, if there is one.
pub spec fn Run.counted(self) -> Text? {
  if @ending is :failed(how, _) { how } else { @unsteady }
}

pub fn Run.has_passed(self) -> Bool { @ending is :printed(_) and @unsteady is none }

// Whether `line` was really run on `input`, and printed `output`.
pub spec fn has_printed(line: Str, input: [u8], output: [u8]) -> Bool {
  any Shell.run(_, started, offered) returned :printed(bytes) {
    started == line and offered == input and bytes == output
  }
}

// Whether `line` was really run on `input`, and failed in this way.
spec fn has_failed(line: Str, input: [u8], how: Str) -> Bool {
  any Shell.run(_, started, offered) returned :failed(words, _) {
    started == line and offered == input and words == how
  }
}

// Whether `line` was really run on `input`, and `flaw` is what was wrong with its output. That's
// none if it printed the sample.
pub spec fn Trial.has_read(self, line: Str, input: [u8], expected: [u8], flaw: Text?) -> Bool {
  any Shell.run(_, started, offered) returned :printed(bytes) {
    started == line
      and offered == input
      and compare.mismatch(@suite.compare, expected, bytes) == flaw
  }
}

// Whether `line` was really run on `input`, and failed or printed the wrong thing, in this way.
spec fn Trial.has_erred(self, line: Str, input: [u8], wanted: Wanted, how: Str) -> Bool {
  has_failed(line, input, how)
    or (wanted is :sample(expected) and @has_read(line, input, expected, how))
}

// The same, and this was the cause.
pub spec fn Trial.has_erred_by(
  self,
  line: Str,
  input: [u8],
  wanted: Wanted,
  how: Str,
  cause: Cause,
) -> Bool {
  (any Shell.run(_, started, offered) returned :failed(words, why) {
    started == line and offered == input and words == how and why == cause
  })
    or (cause is :command(:wrong_output)
      and wanted is :sample(expected)
      and @has_read(line, input, expected, how))
}

spec fn Trial.has_ended(self, line: Str, input: [u8], wanted: Wanted, ending: Ending) -> Bool {
  match ending {
    :printed(output) => has_printed(line, input, output)
    :failed(how, cause) => @has_erred_by(line, input, wanted, how, cause)
  }
}

// Whether the tries of `line` on `input` were settled, and `counted` is the failure that counts.
pub spec fn has_settled(line: Str, input: [u8], counted: Text?) -> Bool {
  any Trial.settle(_, started, offered, _, _) returned run {
    started == line and offered == input and run.counted() == counted
  }
}

pub spec fn has_counted_failure(line: Str, input: [u8]) -> Bool {
  any Trial.settle(_, started, offered, _, _) returned run {
    started == line and offered == input and run.counted() is not none
  }
}

pub spec fn Trial.has_run(self, line: Str, input: [u8], wanted: Wanted, run: Run) -> Bool {
  @has_ended(line, input, wanted, run.ending)
    and has_settled(line, input, run.counted())
    and if run.unsteady is some(how) { @has_erred(line, input, wanted, how) } else { true }
}

// Whether each verdict is on a run of that member's reader, on these bytes and against this sample.
spec fn Trial.are_verdicts_on(self, sample: Int, written: [u8], verdicts: [Verdict]) -> Bool {
  expected = @suite.samples[sample].expected
  verdicts.size == @suite.members.size and every reader, verdict in verdicts {
    line = @suite.members[reader].reader
    match verdict {
      :passed => @has_read(line, written, expected, none) and has_settled(line, written, none)
      :unsteady(how) | :failed(how) => has_settled(line, written, how)
        and (has_failed(line, written, how) or @has_read(line, written, expected, how))
    }
  }
}

// Whether this member's writer was run on this sample, and either failed as the delivery says, or
// printed the bytes that all of its verdicts are on. If a reader failed, those bytes are held.
spec fn Trial.has_delivered(self, out: Path, sample: Int, writer: Int, delivery: Delivery) -> Bool {
  line = @suite.members[writer].writer
  contents = @suite.samples[sample].contents
  match delivery {
    :unwritten(how) => has_failed(line, contents, how) and has_settled(line, contents, how)
    :delivered(unsteady, verdicts) => any Shell.run(_, started, offered) returned :printed(bytes) {
      started == line
        and offered == contents
        and has_settled(line, contents, unsteady)
        and (if unsteady is some(how) { has_failed(line, contents, how) } else { true })
        and @are_verdicts_on(sample, bytes, verdicts)
        and (verdicts.all(verdict => verdict is :passed)
          or examples.hold(out, sample, writer, bytes) returned _)
    }
  }
}

spec fn Trial.has_tried(self, out: Path, sample: Int, by_writer: [Delivery]) -> Bool {
  by_writer.size == @suite.members.size
    and every writer, delivery in by_writer { @has_delivered(out, sample, writer, delivery) }
}

pub spec fn is_acceptable(ending: Ending, mode: compare.Mode, wanted: Wanted) -> Bool {
  if ending is :printed(output) and wanted is :sample(expected) {
    compare.mismatch(mode, expected, output) is none
  } else {
    true
  }
}

// Output that isn't what was wanted is a failure.
fn Trial.judge(self, take ending: Ending, wanted: Wanted) -> Ending {
  claim is_acceptable(result, @suite.compare, wanted)
  claim result == old ending
    or (old ending is :printed(output)
      and wanted is :sample(expected)
      and result is :failed(how, :command(:wrong_output))
      and compare.mismatch(@suite.compare, expected, output) == how)

  if ending is :printed(output) and wanted is :sample(expected) {
    if compare.mismatch(@suite.compare, expected, output) is some(how) {
      return :failed(how, :command(:wrong_output))
    }
  }

  ending
}

// Runs a command once.
pub fn Trial.attempt(self, line: Str, input: [u8], wanted: Wanted) -> Ending {
  claim if succeeds { is_acceptable(result, @suite.compare, wanted) }
  claim if succeeds { @has_ended(line, input, wanted, result) }

  @judge(@shell.run(line, input), wanted)
}

fn Trial.run_side_by_side(self, lines: [Text], input: [u8]) -> List<Ending> {
  claim before Shell.run(_, _, offered) { offered == input }
  claim if succeeds {
    result.size == lines.size and every at, ending in result {
      ending is :failed(_, :machine) or @has_ended(lines[at], input, :anything, ending)
    }
  }

  // A large output takes seconds to judge, which would count against any command that's running.
  claim compare.mismatch never called

  tasks.map(lines, max_tasks: @jobs, line => {
    @shell.run(line, input) catch NotRun(e) { :failed("couldn't be run: {e.reason}", :machine) }
  })
}

// Tries a command again if its first try failed. Nothing else may be running.
//
// Commands that run side by side share memory and processors, so one that goes wild can make its
// neighbor fail. A failure therefore only counts if it happened alone.
fn Trial.settle(self, line: Str, input: [u8], wanted: Wanted, take first_try: Ending) -> Run {
  // A failure only counts if it's from one of these tries, or from a first try that had no
  // neighbor.
  claim if succeeds and result.counted() is some(how) {
    (@jobs == 1 and old first_try is :failed(words, :command(_)) and words == how)
      or any Trial.attempt(_, _, _, _) returned :failed(words, _) { words == how }
  }

  // And then it does count.
  claim if succeeds and result.counted() is none {
    not (@jobs == 1 and old first_try is :failed(_, :command(_)))
      and every Trial.attempt(_, _, _, _) returned ending { ending is :printed(_) }
  }

  // A failure is only excused after six good tries, and nothing is tried after another failure.
  claim if succeeds and result.counted() is none and old first_try is :failed(_, _) {
    Trial.attempt.calls.size == 6
  }

  claim before Trial.attempt(_, _, _, _) {
    every Trial.attempt(_, _, _, _) returned ending { ending is :printed(_) }
  }

  :failed(how, cause) = first_try else return Run { ending: first_try }
  ending = @attempt(line, input, wanted)
  if ending is :failed(_, _) { return Run { ending } }
  if @jobs == 1 and cause is :command(_) { return Run { ending, unsteady: how } }
  for _ in 0..extra_tries {
    if @attempt(line, input, wanted) is :failed(again, _) { return Run { ending, unsteady: again } }
  }

  Run { ending, false_alarm: how }
}

// Offers one input to each command, and returns their runs in the same order.
pub fn Trial.fan_out(self, lines: [Text], input: [u8], wanted: Wanted) -> List<Run> {
  claim before Shell.run(_, _, offered) { offered == input }
  claim if succeeds { result.size == lines.size }
  claim if succeeds {
    every run in result { is_acceptable(run.ending, @suite.compare, wanted) }
  }

  claim if succeeds {
    every at, run in result { @has_run(lines[at], input, wanted, run) }
  }

  first_tries = @run_side_by_side(lines, input)
  var runs = List<Run>()
  for at, unjudged in take first_tries {
    invariant runs.size == at and every i, run in runs { @has_run(lines[i], input, wanted, run) }

    // Judging a large output takes seconds.
    interruption.check()
    runs.push(@settle(lines[at], input, wanted, @judge(unjudged, wanted)))
  }

  runs
}

// Judges one command on one input, just as if it had been among others.
pub fn Trial.run_one(self, line: Str, input: [u8], wanted: Wanted) -> Run {
  claim if succeeds { is_acceptable(result.ending, @suite.compare, wanted) }
  claim if succeeds { @has_run(line, input, wanted, result) }

  @fan_out([line], input, wanted).remove(0)
}

// Offers what a writer wrote to every reader.
fn Trial.deliver(
  self,
  sample: Size,
  writer: Size,
  written: [u8],
  edit false_alarms: List<Failure>,
) -> List<Verdict> {
  // Every reader is offered the same bytes, on later tries too.
  claim before Shell.run(_, _, offered) { offered == written }
  claim if succeeds { result.size == @suite.members.size }
  claim if succeeds { @are_verdicts_on(sample, written, result) }

  readers = @suite.members.map(member => member.reader)
  var verdicts = List<Verdict>()
  for reader, run in @fan_out(readers, written, :sample(@suite.samples[sample].expected)) {
    if run.false_alarm is some(how) { false_alarms.push(Failure { sample, writer, reader, how }) }
    verdicts.push(match run.ending {
      :printed(_) => if run.unsteady is some(how) { :unsteady(how) } else { :passed }
      :failed(how, _) => :failed(how)
    })
  }

  verdicts
}

// Runs every writer on one sample, and delivers what each wrote.
fn Trial.try_sample(
  self,
  out: Path,
  sample: Size,
  edit false_alarms: List<Failure>,
) -> List<Delivery> {
  claim if succeeds { @has_tried(out, sample, result) }
  claim every examples.hold(_, held, _, _) returned _ { held == sample }

  writers = @suite.members.map(member => member.writer)
  var by_writer = List<Delivery>()
  for writer, run in @fan_out(writers, @suite.samples[sample].contents, :anything) {
    if run.false_alarm is some(how) {
      false_alarms.push(Failure { sample, writer, reader: none, how })
    }

    by_writer.push(match run.ending {
      :printed(written) => {
        verdicts = @deliver(sample, writer, written, edit false_alarms)
        if verdicts.any(verdict => verdict is not :passed) {
          examples.hold(out, sample, writer, written)
        }

        :delivered(run.unsteady, verdicts)
      }
      :failed(how, _) => :unwritten(how)
    })
  }

  by_writer
}

// The bytes that some reader failed on are held in `out`, for the examples.
pub fn Trial.run(self, out: Path) -> Evidence {
  // Nothing that's held is replaced.
  claim before examples.hold(_, sample, writer, _) {
    every examples.hold(_, earlier, by_whom, _) returned _ {
      earlier != sample or by_whom != writer
    }
  }

  // Every writer is tried on every sample, and each result is filed under the two of them.
  claim if succeeds { result.deliveries.size == @suite.samples.size }
  claim if succeeds {
    every sample, by_writer in result.deliveries { @has_tried(out, sample, by_writer) }
  }

  var found = Evidence {}
  for sample in 0..@suite.samples.size {
    invariant every examples.hold(_, earlier, _, _) returned _ { earlier < sample }

    by_writer = @try_sample(out, sample, edit found.false_alarms)
    found.deliveries.push(by_writer)
  }

  found
}
