// Cuts an example down to what makes it fail. The pairs that were compatible on its sample are all
// that can show a smaller one to be valid, so they have to stay compatible.
import ./compare
import ./examples { Saved }
import ./replay
import ./search { Search }
import ./shell { Cause }
import ./suite { Invalid, Member }
import ./trial { Run, Trial }

// A sample that the example's command failed on. `written` is what it was offered, if it's a
// reader.
pub data Failing { sample: List<u8>, written: List<u8>?, how: Text, cause: Cause }

// `has_stopped` is true if the tries ran out first.
pub data Shrunk { failing: Failing, has_stopped: Bool }

// Who took part in the example. Its command is the reader, or the writer if there's none.
data Pair { writer: Member, reader: Member? }

// For each writer in the suite, `compatible` has the lines of the readers that it got through to.
data Start { failing: Failing?, compatible: List<List<Text>> }

// What a smaller sample has to have in common with the start.
data Goal { pair: Pair, cause: Cause, compatible: List<List<Text>> }

fn refusal(reason: Str) -> Invalid { Invalid { message: "can't shrink: {reason}" } }

fn refuse_if_unsteady(who: Str, run: Run) {
  if run.unsteady is some(how) { fail refusal("{who} fails only sometimes: it {how}") }
}

fn failure_in(run: Run, sample: [u8], written: [u8]?) -> Failing? {
  :failed(how, cause) = run.ending else return none
  Failing { sample, written, how, cause }
}

// How the example's command fails now, if it does. `readings` are on the bytes of `writing`.
fn Pair.first_failure(
  self,
  members: [Member],
  sample: [u8],
  writing: Run,
  readings: [Run],
) -> Failing? {
  writer = "{@writer.name}'s writer"
  refuse_if_unsteady(writer, writing)
  reader = @reader else return failure_in(writing, sample, none)
  match writing.ending {
    :failed(how, _) => fail refusal("the example now fails while writing: {writer} {how}")
    :printed(written) => {
      reading = readings[members.find(reader) else panic("the reader is a member")]
      refuse_if_unsteady("{reader.name}'s reader", reading)
      failure_in(reading, sample, written)
    }
  }
}

fn compatible_readers(readers: [Text], writing: Run, readings: [Run]) -> List<Text> {
  var lines = List<Text>()
  for reader, reading in readings {
    if writing.has_passed() and reading.has_passed() { lines.push(readers[reader]) }
  }

  lines
}

// Tries the saved sample on every pair.
fn Pair.start(self, runner: Trial, sample: [u8]) -> Start {
  members = runner.suite.members
  expected = replay.expected_from(runner.suite.compare, sample)
  writers = members.map(member => member.writer)
  readers = members.map(member => member.reader)
  var failing: Failing? = none, compatible = List<List<Text>>()
  for writer, writing in runner.fan_out(writers, sample, :anything) {
    readings: List<Run> = match writing.ending {
      :printed(written) => runner.fan_out(readers, written, :sample(expected))
      :failed(_, _) => []
    }

    if members[writer] == @writer { failing = @first_failure(members, sample, writing, readings) }
    compatible.push(compatible_readers(readers, writing, readings))
  }

  Start { failing, compatible }
}

// How the example's command fails on a smaller sample, if it does. `writing` is its writer's run.
fn Pair.failure(self, runner: Trial, sample: [u8], expected: [u8], writing: Run) -> Failing? {
  reader = @reader else return failure_in(writing, sample, none)
  :printed(written) = writing.ending else return none
  failure_in(runner.run_one(reader.reader, written, :sample(expected)), sample, written)
}

// Whether a writer is compatible with each of these readers.
fn gets_through(runner: Trial, writing: Run, readers: [Text], expected: [u8]) -> Bool {
  writing.has_passed()
    and writing.ending is :printed(written)
    and runner.fan_out(readers, written, :sample(expected)).all(reading => reading.has_passed())
}

// Whether every pair that was compatible still is. `own` is the run of the example's writer, whose
// other readers have to get the very bytes that failed.
fn Goal.is_valid(self, runner: Trial, sample: [u8], expected: [u8], own: Run) -> Bool {
  for at, readers in @compatible {
    if readers.is_empty() { continue }
    writer = runner.suite.members[at]
    writing = if writer == @pair.writer {
      own
    } else {
      runner.run_one(writer.writer, sample, :anything)
    }

    if not gets_through(runner, writing, readers, expected) { return false }
  }

  true
}

// Returns none if the sample can't be kept. The example's own pair goes first, since it's the
// cheapest way to rule one out.
fn Goal.try_sample(self, runner: Trial, sample: [u8]) -> Failing? {
  expected = compare.canonical(runner.suite.compare, sample) catch e {
    panic("a cut spoiled the sample: {e}")
  }

  writing = runner.run_one(@pair.writer.writer, sample, :anything)
  failing = try @pair.failure(runner, sample, expected, writing)
  if failing.cause != @cause or not @is_valid(runner, sample, expected, writing) { return none }
  failing
}

// Samples are tried one at a time, so that the number of jobs can't change which is kept.
fn Goal.cut_down(self, runner: Trial, take first: Failing, max_tries: Int) -> Shrunk {
  var kept = first, search = Search(runner.suite.compare, kept.sample), tries = 0
  while search.next() is some(smaller) {
    if tries >= max_tries { return Shrunk { failing: kept, has_stopped: true } }
    tries += 1
    if @try_sample(runner, smaller) is some(failing) {
      search.keep(smaller)
      kept = failing
    } else {
      search.reject(smaller)
    }
  }

  Shrunk { failing: kept, has_stopped: false }
}

// Returns none if the example's command no longer fails.
pub fn run(runner: Trial, saved: Saved, max_tries: Int) -> Shrunk? {
  pair = Pair {
    writer: replay.member_named(runner.suite, saved.writer),
    reader: saved.reading.map(((name, _)) => replay.member_named(runner.suite, name)),
  }

  start = pair.start(runner, saved.sample)
  failing = try start.failing
  if start.compatible.all(readers => readers.is_empty()) {
    fail refusal("no pair is compatible on the sample, so none could show that a cut is valid")
  }

  goal = Goal { pair, cause: failing.cause, compatible: start.compatible }
  goal.cut_down(runner, failing, max_tries)
}
