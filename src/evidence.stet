// What happened when every writer met every reader. Members and samples are known by their
// positions in the suite.

pub type Verdict = passed | failed(Text)

// One writer's run on one sample: how the writer failed, or else each reader's verdict.
pub type Delivery = unwritten(Text) | delivered(List<Verdict>)

// `reader` is none if the writer itself failed, so that there was nothing to read.
pub data Failure { sample: Size, writer: Size, reader: Size?, how: Text }

// A sample that came back from a pair.
pub data Pass { sample: Size, writer: Size, reader: Size }

pub data Evidence {
  // By sample, and then by writer.
  deliveries: List<List<Delivery>> = [],
  // Failures that didn't happen again when the command ran alone, and so don't count.
  false_alarms: List<Failure> = [],
}

pub spec fn Evidence.came_back(self, sample: Int, writer: Int, reader: Int) -> Bool {
  @deliveries.get(sample) is some(by_writer)
    and by_writer.get(writer) is some(:delivered(verdicts))
    and verdicts.get(reader) is some(:passed)
}

pub spec fn Evidence.shows(self, failure: Failure) -> Bool {
  @deliveries.get(failure.sample) is some(by_writer)
    and by_writer.get(failure.writer) is some(delivery)
    and match delivery {
      :unwritten(how) => failure.reader is none and failure.how == how
      :delivered(verdicts) => failure.reader is some(reader)
        and verdicts.get(reader) is some(:failed(how))
        and failure.how == how
    }
}

fn Evidence.passed(self, sample: Size, writer: Size, reader: Size) -> Bool {
  claim result == @came_back(sample, writer, reader)

  @deliveries[sample][writer] is :delivered(verdicts) and verdicts[reader] is :passed
}

// How many samples came back from this pair.
pub fn Evidence.pass_count(self, writer: Size, reader: Size) -> Int {
  claim result
    == range_list(0, @deliveries.size).count(sample => @came_back(sample, writer, reader))

  var count = 0
  for sample in 0..@deliveries.size {
    if @passed(sample, writer, reader) { count += 1 }
  }

  count
}

spec fn Evidence.lists_passes_before(
  self,
  passes: [Pass],
  sample: Int,
  writer: Int,
  reader: Int,
) -> Bool {
  every pass: Pass {
    is_earlier = pass.sample < sample
      or (pass.sample == sample
        and (pass.writer < writer or (pass.writer == writer and pass.reader < reader)))
    if is_earlier and @came_back(pass.sample, pass.writer, pass.reader) { passes.has(pass) }
  }
}

pub fn Evidence.passes(self) -> List<Pass> {
  claim every pass in result { @came_back(pass.sample, pass.writer, pass.reader) }
  claim every pass: Pass {
    if @came_back(pass.sample, pass.writer, pass.reader) { result.has(pass) }
  }

  var found = List<Pass>()
  for sample, by_writer in @deliveries {
    for writer, delivery in by_writer {
      invariant @lists_passes_before(found, sample, writer, 0)

      :delivered(verdicts) = delivery else continue
      for reader, verdict in verdicts {
        invariant @lists_passes_before(found, sample, writer, reader)

        if verdict is :passed { found.push(Pass { sample, writer, reader }) }
      }
    }
  }

  found
}

spec fn Evidence.lists_failures_before(
  self,
  failures: [Failure],
  sample: Int,
  writer: Int,
  reader: Int,
) -> Bool {
  every failure: Failure {
    is_earlier = failure.sample < sample
      or (failure.sample == sample
        and (failure.writer < writer
          or (failure.writer == writer and (failure.reader else 0) < reader)))
    if is_earlier and @shows(failure) { failures.has(failure) }
  }
}

pub fn Evidence.failures(self) -> List<Failure> {
  claim every failure in result { @shows(failure) }
  claim every failure: Failure {
    if @shows(failure) { result.has(failure) }
  }

  var found = List<Failure>()
  for sample, by_writer in @deliveries {
    for writer, delivery in by_writer {
      invariant @lists_failures_before(found, sample, writer, 0)

      match delivery {
        :unwritten(how) => found.push(Failure { sample, writer, reader: none, how })
        :delivered(verdicts) => for reader, verdict in verdicts {
          invariant @lists_failures_before(found, sample, writer, reader)

          if verdict is :failed(how) { found.push(Failure { sample, writer, reader, how }) }
        }
      }
    }
  }

  found
}
