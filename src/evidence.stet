// What happened when every writer met every reader. Members and samples are known by their
// positions in the suite.

// A command is *unsteady* on an input if it passed on one try, and failed on another that it had
// alone. That's a failure of its own, which the search for other faults takes as a round trip.
pub type Verdict = passed | unsteady(Text) | failed(Text)

// One writer's run on one sample: how the writer failed, or else each reader's verdict. `unsteady`
// is how the writer failed on another try, if that counts.
pub type Delivery = unwritten(Text) | delivered(unsteady: Text?, verdicts: List<Verdict>)

// `reader` is none if the writer itself failed, so that there was nothing to read.
pub data Failure { sample: Size, writer: Size, reader: Size?, how: Text }

// A sample that came back from a pair, though perhaps not on every try.
pub data RoundTrip { sample: Size, writer: Size, reader: Size }

pub data Evidence {
  // By sample, and then by writer.
  deliveries: List<List<Delivery>> = [],
  // Failures that didn't happen again when the command ran alone, and so don't count.
  false_alarms: List<Failure> = [],
}

pub spec fn Evidence.came_back(self, sample: Int, writer: Int, reader: Int) -> Bool {
  @deliveries.get(sample) is some(by_writer)
    and by_writer.get(writer) is some(:delivered(_, verdicts))
    and verdicts.get(reader) is some(:passed | :unsteady(_))
}

// Whether it came back, and neither command was unsteady on it.
pub spec fn Evidence.is_compatible(self, sample: Int, writer: Int, reader: Int) -> Bool {
  @deliveries.get(sample) is some(by_writer)
    and by_writer.get(writer) is some(:delivered(none, verdicts))
    and verdicts.get(reader) is some(:passed)
}

// Whether it happened, and the command never passed on that input.
pub spec fn Evidence.shows(self, failure: Failure) -> Bool {
  @deliveries.get(failure.sample) is some(by_writer)
    and by_writer.get(failure.writer) is some(delivery)
    and match delivery {
      :unwritten(how) => failure.reader is none and failure.how == how
      :delivered(_, verdicts) => failure.reader is some(reader)
        and verdicts.get(reader) is some(:failed(how))
        and failure.how == how
    }
}

pub spec fn Evidence.shows_unsteady(self, failure: Failure) -> Bool {
  @deliveries.get(failure.sample) is some(by_writer)
    and by_writer.get(failure.writer) is some(:delivered(unsteady, verdicts))
    and if failure.reader is some(reader) {
      verdicts.get(reader) is some(:unsteady(how)) and failure.how == how
    } else {
      unsteady == failure.how
    }
}

// An unsteady reader's input leaves that pair's cell, and a writer's leaves every cell of its row.
pub proof fn unsteady_is_not_compatible(found: Evidence, failure: Failure, reader: Size) {
  require found.shows_unsteady(failure), failure.reader is none or failure.reader == reader
  claim not found.is_compatible(failure.sample, failure.writer, reader)
}

fn Evidence.shows_compatible(self, sample: Size, writer: Size, reader: Size) -> Bool {
  claim result == @is_compatible(sample, writer, reader)

  @deliveries[sample][writer] is :delivered(none, verdicts) and verdicts[reader] is :passed
}

// How many samples this pair is compatible on.
pub fn Evidence.compatible_count(self, writer: Size, reader: Size) -> Int {
  claim result
    == range_list(0, @deliveries.size).count(sample => @is_compatible(sample, writer, reader))

  var count = 0
  for sample in 0..@deliveries.size {
    if @shows_compatible(sample, writer, reader) { count += 1 }
  }

  count
}

spec fn Evidence.lists_trips_before(
  self,
  trips: [RoundTrip],
  sample: Int,
  writer: Int,
  reader: Int,
) -> Bool {
  every trip: RoundTrip {
    is_earlier = trip.sample < sample
      or (trip.sample == sample
        and (trip.writer < writer or (trip.writer == writer and trip.reader < reader)))
    if is_earlier and @came_back(trip.sample, trip.writer, trip.reader) { trips.has(trip) }
  }
}

pub fn Evidence.round_trips(self) -> List<RoundTrip> {
  claim every trip in result { @came_back(trip.sample, trip.writer, trip.reader) }
  claim every trip: RoundTrip {
    if @came_back(trip.sample, trip.writer, trip.reader) { result.has(trip) }
  }

  var found = List<RoundTrip>()
  for sample, by_writer in @deliveries {
    for writer, delivery in by_writer {
      :delivered(_, verdicts) = delivery else continue
      for reader, verdict in verdicts {
        invariant @lists_trips_before(found, sample, writer, reader)

        if verdict is :passed | :unsteady(_) { found.push(RoundTrip { sample, writer, reader }) }
      }
    }
  }

  found
}

spec fn is_before(failure: Failure, sample: Int, writer: Int, reader: Int) -> Bool {
  failure.sample < sample
    or (failure.sample == sample
      and (failure.writer < writer
        or (failure.writer == writer and (failure.reader else 0) < reader)))
}

spec fn Evidence.lists_failures_before(
  self,
  failures: [Failure],
  sample: Int,
  writer: Int,
  reader: Int,
) -> Bool {
  every failure: Failure {
    if is_before(failure, sample, writer, reader) and @shows(failure) { failures.has(failure) }
  }
}

pub fn Evidence.failures(self) -> List<Failure> {
  claim every failure in result { @shows(failure) }
  claim every failure: Failure {
    if @shows(failure) { result.has(failure) }
  }

  var found = List<Failure>()
  for sample, by_writer in @deliveries {
    for writer, delivery in by_writer {
      match delivery {
        :unwritten(how) => found.push(Failure { sample, writer, reader: none, how })
        :delivered(_, verdicts) => for reader, verdict in verdicts {
          invariant @lists_failures_before(found, sample, writer, reader)

          if verdict is :failed(how) { found.push(Failure { sample, writer, reader, how }) }
        }
      }
    }
  }

  found
}

spec fn Evidence.lists_unsteady_before(
  self,
  failures: [Failure],
  sample: Int,
  writer: Int,
  reader: Int,
) -> Bool {
  every failure: Failure {
    if is_before(failure, sample, writer, reader) and @shows_unsteady(failure) {
      failures.has(failure)
    }
  }
}

// By sample, and then by writer.
pub fn Evidence.unsteady_failures(self) -> List<Failure> {
  claim every failure in result { @shows_unsteady(failure) }
  claim every failure: Failure {
    if @shows_unsteady(failure) { result.has(failure) }
  }

  var found = List<Failure>()
  for sample, by_writer in @deliveries {
    for writer, delivery in by_writer {
      :delivered(unsteady, verdicts) = delivery else continue
      if unsteady is some(how) { found.push(Failure { sample, writer, reader: none, how }) }
      for reader, verdict in verdicts {
        invariant @lists_unsteady_before(found, sample, writer, reader)

        if verdict is :unsteady(how) { found.push(Failure { sample, writer, reader, how }) }
      }
    }
  }

  found
}
