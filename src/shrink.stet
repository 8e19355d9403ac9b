// Cuts an example down to what makes it fail. The pairs that were compatible on its sample are all
// that can show a smaller one to be valid, so they have to stay compatible.
import sha256
import ./candidates { Candidates, Digest, digest_without }
import ./compare
import ./cuts { Outline }
import ./examples { Example, Reading }
import ./shell { Cause, Shell }
import ./suite { Invalid, Member, command_name }
import ./trial { Run, Trial, has_counted_failure, has_printed, has_settled }

// `has_stopped` is true if the tries ran out first.
pub data Shrunk { example: Example, has_stopped: Bool }

// Where the example came from: the suite's name for its sample, and who took part. Its command is
// the reader, or the writer if there's none.
data Origin { file: Text, writer: Member, reader: Member? }

// An example, and the cause of its failure, which is compared but never saved.
data Caused { example: Example, cause: Cause }

// A writer, and the lines of the readers that it was compatible with at the start.
data Route { writer: Member, readers: List<Text> }

// `routes` has one for each member.
data Start { failure: Caused?, routes: List<Route> }

// What a smaller sample has to have in common with the start.
data Goal { origin: Origin, cause: Cause, routes: List<Route> }

// Whether the example names this origin, and its command really failed as it says, for this cause
// and in a way that counts. For a reader, that's on bytes that the writer printed for its sample.
spec fn Origin.has_failed(
  self,
  trial: Trial,
  example: Example,
  cause: Cause,
  expected: [u8],
) -> Bool {
  example.file == @file
    and example.writer == @writer.name
    and if @reader is some(reader) {
      example.reading is some(reading)
        and reading.reader == reader.name
        and has_printed(@writer.writer, example.sample, reading.written)
        and trial.has_erred_by(
          reader.reader,
          reading.written,
          :sample(expected),
          example.how,
          cause,
        )
        and has_settled(reader.reader, reading.written, example.how)
    } else {
      example.reading is none
        and trial.has_erred_by(@writer.writer, example.sample, :anything, example.how, cause)
        and has_settled(@writer.writer, example.sample, example.how)
    }
}

spec fn have_read(trial: Trial, readers: [Text], written: [u8], expected: [u8]) -> Bool {
  every reader in readers {
    trial.has_read(reader, written, expected, none) and has_settled(reader, written, none)
  }
}

// Whether the sample really came back from each of its readers, and nobody was found unsteady.
spec fn Route.has_carried(self, trial: Trial, sample: [u8], expected: [u8]) -> Bool {
  @readers.is_empty()
    or (has_settled(@writer.writer, sample, none)
      and any Shell.run(_, started, offered) returned :printed(written) {
        started == @writer.writer
          and offered == sample
          and have_read(trial, @readers, written, expected)
      })
}

// Whether one of these two commands had a failure that counts, on the sample's way through them.
spec fn have_lost(writer: Str, reader: Str, sample: [u8]) -> Bool {
  has_counted_failure(writer, sample)
    or any Shell.run(_, started, offered) returned :printed(written) {
      started == writer and offered == sample and has_counted_failure(reader, written)
    }
}

// Whether it only leaves out a reader if that pair lost the sample.
spec fn Route.is_complete(self, trial: Trial, sample: [u8]) -> Bool {
  every member in trial.suite.members {
    @readers.has(member.reader) or have_lost(@writer.writer, member.reader, sample)
  }
}

// Whether it's a real failure of the example's command, on a sample that each route carried.
spec fn Origin.has_shown(
  self,
  trial: Trial,
  routes: [Route],
  example: Example,
  cause: Cause,
) -> Bool {
  any compare.canonical(mode, spelled) returned expected {
    mode == trial.suite.compare
      and spelled == example.sample
      and @has_failed(trial, example, cause, expected)
      and every route in routes { route.has_carried(trial, example.sample, expected) }
  }
}

// Whether the tries of `line` on `input` came to anything but a steady failure with this cause.
spec fn has_ended_otherwise(line: Str, input: [u8], cause: Cause) -> Bool {
  any Trial.run_one(_, started, offered, _) returned run {
    started == line and offered == input and not (run.ending is :failed(_, why) and why == cause)
  }
}

// Whether the example's command didn't fail on this sample as it did at the start.
spec fn Goal.has_missed(self, sample: [u8]) -> Bool {
  writer = @origin.writer.writer
  if @origin.reader is some(reader) {
    (any Trial.run_one(_, started, offered, _) returned run {
      started == writer and offered == sample and match run.ending {
        :printed(written) => has_ended_otherwise(reader.reader, written, @cause)
        :failed(_, _) => true
      }
    })
  } else {
    has_ended_otherwise(writer, sample, @cause)
  }
}

// Whether a sample with this digest was tried, and couldn't be kept.
spec fn Goal.has_rejected(self, digest: Digest) -> Bool {
  any Goal.try_sample(goal, _, tried) returned none {
    goal == self and sha256.sha256(tried) == digest
  }
}

fn refusal(reason: Str) -> Invalid { Invalid { message: "can't shrink: {reason}" } }

fn refuse_if_unsteady(who: Str, run: Run) {
  if run.unsteady is some(how) { fail refusal("{who} fails only sometimes: it {how}") }
}

// `run` is that of the example's command.
fn Origin.failure_in(self, run: Run, sample: [u8], take reading: Reading?) -> Caused? {
  :failed(how, cause) = run.ending else return none
  Caused { example: Example { file: @file, sample, writer: @writer.name, reading, how }, cause }
}

// How the example's command fails now, if it does. `readings` are on the bytes of `writing`.
fn Origin.first_failure(
  self,
  members: [Member],
  sample: [u8],
  writing: Run,
  readings: [Run],
) -> Caused? {
  writer = command_name(@writer.name, :writer)
  refuse_if_unsteady(writer, writing)
  reader = @reader else return @failure_in(writing, sample, none)
  match writing.ending {
    :failed(how, _) => fail refusal("the example now fails while writing: {writer} {how}")
    :printed(written) => {
      reading = readings[members.find(reader) else panic("the reader is a member")]
      refuse_if_unsteady(command_name(reader.name, :reader), reading)
      @failure_in(reading, sample, Reading { reader: reader.name, written })
    }
  }
}

fn compatible_readers(readers: [Text], writing: Run, readings: [Run]) -> List<Text> {
  require readings.size <= readers.size
  claim every line in result {
    writing.has_passed()
      and any at, reading in readings { reading.has_passed() and readers[at] == line }
  }

  claim every at, reading in readings {
    if writing.has_passed() and reading.has_passed() { result.has(readers[at]) }
  }

  var lines = List<Text>()
  for reader, reading in readings {
    if writing.has_passed() and reading.has_passed() { lines.push(readers[reader]) }
  }

  lines
}

// Tries the saved sample on every pair.
fn Origin.start(self, trial: Trial, saved: Example) -> Start {
  claim if succeeds {
    result.routes.map(route => route.writer) == trial.suite.members
  }

  claim if succeeds {
    every route in result.routes { route.is_complete(trial, saved.sample) }
  }

  claim if succeeds and result.failure is some(first) {
    first.example.sample == saved.sample
      and @has_shown(trial, result.routes, first.example, first.cause)
  }

  members = trial.suite.members
  sample = saved.sample
  expected = saved.expected(trial.suite.compare)
  writers = members.map(member => member.writer)
  readers = members.map(member => member.reader)
  var failure: Caused? = none, routes = List<Route>()
  for at, writing in trial.fan_out(writers, sample, :anything) {
    invariant routes.size == at and every i, route in routes { route.writer == members[i] }
    invariant every route in routes { route.is_complete(trial, sample) }
    invariant every route in routes { route.has_carried(trial, sample, expected) }
    invariant if failure is some(found) {
      found.example.sample == sample and @has_failed(trial, found.example, found.cause, expected)
    }

    readings: List<Run> = match writing.ending {
      :printed(written) => trial.fan_out(readers, written, :sample(expected))
      :failed(_, _) => []
    }

    if members[at] == @writer { failure = @first_failure(members, sample, writing, readings) }
    routes.push(Route {
      writer: members[at],
      readers: compatible_readers(readers, writing, readings),
    })
  }

  Start { failure, routes }
}

// How the example's command fails on a smaller sample, if it does. `writing` is its writer's run.
fn Origin.failure(self, trial: Trial, sample: [u8], expected: [u8], writing: Run) -> Caused? {
  reader = @reader else return @failure_in(writing, sample, none)
  :printed(written) = writing.ending else return none
  reading = trial.run_one(reader.reader, written, :sample(expected))
  @failure_in(reading, sample, Reading { reader: reader.name, written })
}

// Whether a writer is compatible with each of these readers.
fn gets_through(trial: Trial, writing: Run, readers: [Text], expected: [u8]) -> Bool {
  claim if succeeds and result {
    writing.has_passed()
      and writing.ending is :printed(written)
      and have_read(trial, readers, written, expected)
  }

  claim if succeeds
      and not result
      and writing.has_passed()
      and writing.ending is :printed(written) {
    any reader in readers { has_counted_failure(reader, written) }
  }

  writing.has_passed()
    and writing.ending is :printed(written)
    and trial.fan_out(readers, written, :sample(expected)).all(reading => reading.has_passed())
}

// Returns none if the sample can't be kept. The example's own pair goes first, since it's the
// cheapest way to rule one out.
fn Goal.try_sample(self, trial: Trial, sample: [u8]) -> Example? {
  claim if succeeds and result is some(example) {
    example.sample == sample and @origin.has_shown(trial, @routes, example, @cause)
  }

  claim if succeeds and result is none {
    @has_missed(sample) or any route in @routes {
      any reader in route.readers { have_lost(route.writer.writer, reader, sample) }
    }
  }

  expected = compare.canonical(trial.suite.compare, sample) catch e {
    panic("a cut spoiled the sample: {e}")
  }

  own = trial.run_one(@origin.writer.writer, sample, :anything)
  Caused { example, cause } = try @origin.failure(trial, sample, expected, own)
  if cause != @cause { return none }
  for at, route in @routes {
    invariant every done in @routes[..at] { done.has_carried(trial, sample, expected) }

    if route.readers.is_empty() { continue }

    // The other readers of the example's writer have to get the very bytes that failed.
    is_compatible = if route.writer == @origin.writer {
      gets_through(trial, own, route.readers, expected)
    } else {
      writing = trial.run_one(route.writer.writer, sample, :anything)
      gets_through(trial, writing, route.readers, expected)
    }

    if not is_compatible { return none }
  }

  example
}

// Samples are tried one at a time, so that the number of jobs can't change which is kept.
fn Goal.cut_down(self, trial: Trial, take first: Example, max_tries: Int) -> Shrunk {
  claim if succeeds and result.example != old first {
    @origin.has_shown(trial, @routes, result.example, @cause)
  }

  claim if succeeds and not result.has_stopped {
    outline = Outline(trial.suite.compare, result.example.sample)
    every cut in outline.single_cuts() { @has_rejected(digest_without(outline, cut)) }
  }

  claim Goal.try_sample.calls.size <= max(max_tries, 0)
  claim if succeeds and result.has_stopped { Goal.try_sample.calls.size >= max_tries }

  var kept = first, candidates = Candidates(trial.suite.compare, kept.sample), tries = 0
  while candidates.next() is some(smaller) {
    invariant tries == Goal.try_sample.calls.size and tries <= max(max_tries, 0)
    invariant candidates.mode == trial.suite.compare
      and candidates.outline == Outline(candidates.mode, kept.sample)
    invariant every digest in candidates.rejected { @has_rejected(digest) }

    if tries >= max_tries { return Shrunk { example: kept, has_stopped: true } }
    tries += 1
    if @try_sample(trial, smaller) is some(example) {
      candidates.keep(smaller)
      kept = example
    } else {
      candidates.reject(smaller)
    }
  }

  Shrunk { example: kept, has_stopped: false }
}

// Returns none if the example's command no longer fails.
pub fn run(trial: Trial, saved: Example, max_tries: Int) -> Shrunk? {
  // The example's own command really failed on what's returned, as it did on the saved sample.
  claim if succeeds and result is some(shrunk) {
    any Origin.start(origin, _, _) returned start {
      start.failure is some(first)
        and origin.file == saved.file
        and origin.writer.name == saved.writer
        and origin.reader?.name == saved.reading?.reader
        and first.example.sample == saved.sample
        and origin.has_shown(trial, start.routes, first.example, first.cause)
        and origin.has_shown(trial, start.routes, shrunk.example, first.cause)
        // And it came back from every pair but those that lost the saved sample.
        and start.routes.map(route => route.writer) == trial.suite.members
        and start.routes.any(route => not route.readers.is_empty())
        and every route in start.routes { route.is_complete(trial, saved.sample) }
    }
  }

  // The cuts are judged against that same start.
  claim if succeeds and result is some(shrunk) {
    any Origin.start(origin, _, _) returned start {
      any Goal.cut_down(goal, _, _, limit) returned ended {
        goal.origin == origin
          and goal.routes == start.routes
          and goal.cause == start.failure?.cause
          and limit == max_tries
          and ended == shrunk
      }
    }
  }

  claim Origin.start.calls.size <= 1 and Goal.cut_down.calls.size <= 1

  origin = Origin {
    file: saved.file,
    writer: trial.suite.member_named(saved.writer),
    reader: saved.reading.map(reading => trial.suite.member_named(reading.reader)),
  }

  start = origin.start(trial, saved)
  first = try start.failure
  if start.routes.all(route => route.readers.is_empty()) {
    fail refusal("no pair is compatible on the sample, so none could show that a cut is valid")
  }

  goal = Goal { origin, cause: first.cause, routes: start.routes }
  goal.cut_down(trial, first.example, max_tries)
}
