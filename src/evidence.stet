// What happened when every writer met every reader. Members and samples are known by their
// positions in the suite.

pub type Verdict = passed | failed(Text)

// One writer's run on one sample: how the writer failed, or else each reader's verdict.
pub type Delivery = unwritten(Text) | delivered(List<Verdict>)

// `reader` is none if the writer itself failed, so that there was nothing to read.
pub data Failure { sample: Size, writer: Size, reader: Size?, how: Text }

pub data Evidence {
  // By sample, and then by writer.
  deliveries: List<List<Delivery>> = [],
  // Failures that didn't happen again when the command ran alone, and so don't count.
  unsteady: List<Failure> = [],
}

pub spec fn Evidence.came_back(self, sample: Int, writer: Int, reader: Int) -> Bool {
  @deliveries.get(sample) is some(by_writer)
    and by_writer.get(writer) is some(:delivered(verdicts))
    and verdicts.get(reader) is some(:passed)
}

pub fn Evidence.passed(self, sample: Size, writer: Size, reader: Size) -> Bool {
  claim result == @came_back(sample, writer, reader)

  @deliveries[sample][writer] is :delivered(verdicts) and verdicts[reader] is :passed
}

// How many samples came back from this pair.
pub fn Evidence.pass_count(self, writer: Size, reader: Size) -> Int {
  claim result
    == range_list(0, @deliveries.size).count(sample => @came_back(sample, writer, reader))

  var count = 0
  for sample in 0..@deliveries.size {
    if @passed(sample, writer, reader) { count += 1 }
  }

  count
}

pub fn Evidence.failures(self) -> List<Failure> {
  var found = List<Failure>()
  for sample, by_writer in @deliveries {
    for writer, delivery in by_writer {
      match delivery {
        :unwritten(how) => found.push(Failure { sample, writer, reader: none, how })
        :delivered(verdicts) => for reader, verdict in verdicts {
          if verdict is :failed(how) { found.push(Failure { sample, writer, reader, how }) }
        }
      }
    }
  }

  found
}
