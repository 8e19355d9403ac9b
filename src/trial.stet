// Runs every writer on every sample, and fans its bytes out to every reader.
import tasks
import ./compare
import ./evidence { Delivery, Evidence, Failure, Verdict }
import ./shell { Ending, Shell }
import ./suite { Suite }

// `jobs` is how many commands may run at once.
pub data Trial { suite: read Suite, shell: Shell, jobs: Int }

// A writer may print anything, but a reader has to print this canonical spelling of the sample.
pub type Wanted = anything | sample([u8])

// `false_alarm` is how the first try failed, if the second went well.
data Run { ending: Ending, false_alarm: Text? = none }

spec fn is_acceptable(ending: Ending, mode: compare.Mode, wanted: Wanted) -> Bool {
  if ending is :printed(output) and wanted is :sample(expected) {
    compare.mismatch(mode, expected, output) is none
  } else {
    true
  }
}

// Runs a command once. Output that isn't what was wanted is a failure.
pub fn Trial.attempt(self, line: Str, input: [u8], wanted: Wanted) -> Ending {
  claim if succeeds { is_acceptable(result, @suite.compare, wanted) }

  ending = @shell.run(line, input)
  if ending is :printed(output) and wanted is :sample(expected) {
    if compare.mismatch(@suite.compare, expected, output) is some(how) { return :failed(how) }
  }

  ending
}

// Offers one input to each command, and returns their runs in the same order.
//
// Commands that run side by side share memory and processors, so one that goes wild can make its
// neighbor fail. A failure therefore only counts if it happens again with nothing else running.
fn Trial.fan_out(self, lines: [Text], input: [u8], wanted: Wanted) -> List<Run> {
  claim before Shell.run(_, _, offered) { offered == input }
  claim if succeeds { result.size == lines.size }
  claim if succeeds {
    every run in result { is_acceptable(run.ending, @suite.compare, wanted) }
  }

  first_tries: List<Ending> = tasks.map(lines, max_tasks: @jobs, line => {
    @attempt(line, input, wanted) catch e { :failed("couldn't be run: {e.reason}") }
  })

  prove every ending in first_tries { is_acceptable(ending, @suite.compare, wanted) }

  var runs = List<Run>()
  for at, first_try in take first_tries {
    if first_try is :failed(how) {
      ending = @attempt(lines[at], input, wanted)
      runs.push(Run { ending, false_alarm: if ending is :printed(_) { how } else { none } })
    } else {
      runs.push(Run { ending: first_try })
    }
  }

  runs
}

// Offers what a writer wrote to every reader.
fn Trial.deliver(
  self,
  sample: Size,
  writer: Size,
  written: [u8],
  edit unsteady: List<Failure>,
) -> List<Verdict> {
  // Every reader is offered the same bytes, on a second try too.
  claim before Shell.run(_, _, offered) { offered == written }
  claim if succeeds { result.size == @suite.members.size }

  readers = @suite.members.map(member => member.reader)
  var verdicts = List<Verdict>()
  for reader, run in @fan_out(readers, written, :sample(@suite.samples[sample].expected)) {
    if run.false_alarm is some(how) { unsteady.push(Failure { sample, writer, reader, how }) }
    verdicts.push(match run.ending {
      :printed(_) => :passed
      :failed(how) => :failed(how)
    })
  }

  verdicts
}

// `keep` is given the sample, the writer and the bytes of each run that some reader failed on.
pub fn Trial.run<E>(self, keep: fn(Size, Size, [u8]) fails E) -> Evidence {
  writers = @suite.members.map(member => member.writer)
  var found = Evidence {}
  for sample, given in @suite.samples {
    var by_writer = List<Delivery>()
    for writer, run in @fan_out(writers, given.contents, :anything) {
      if run.false_alarm is some(how) {
        found.unsteady.push(Failure { sample, writer, reader: none, how })
      }

      by_writer.push(match run.ending {
        :printed(written) => {
          verdicts = @deliver(sample, writer, written, edit found.unsteady)
          if verdicts.any(verdict => verdict is :failed(_)) { keep(sample, writer, written) }
          :delivered(verdicts)
        }
        :failed(how) => :unwritten(how)
      })
    }

    found.deliveries.push(by_writer)
  }

  found
}
