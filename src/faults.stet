// Which faults could explain a failure.
import ./evidence { Evidence, Failure }
import ./suite { Sample }

pub type Side = writer | reader

// The samples on which a fault shows. `samples` is for those that no feature accounts for.
pub type Trigger = every_sample | feature(Text) | samples(List<Size>)

pub data Fault { member: Size, side: Side, trigger: Trigger }

// A writer and a reader, on the samples of one trigger.
data Link { writer: Size, reader: Size, trigger: Trigger }

pub type Pattern {
  // For each sample, the triggers that its tags give it.
  tags: List<List<Trigger>>,
  // The links over which some sample came back.
  working: Set<Link> = Set(),
  // The faults that some partner copes with, if they're real.
  tolerated: Set<Fault> = Set(),
  // The faults on a single sample that some failure has no better explanation than.
  last_resorts: Set<Fault> = Set(),
}

fn tags_of(sample: Sample) -> List<Trigger> {
  var tags: List<Trigger> = [:every_sample]
  for feature in sample.features { tags.push(:feature(feature)) }
  tags
}

pub spec fn took_part(fault: Fault, failure: Failure) -> Bool {
  match fault.side {
    :writer => fault.member == failure.writer
    :reader => failure.reader == fault.member
  }
}

// The fault on each side that a failure involves.
fn both_sides(failure: Failure, trigger: Trigger) -> List<Fault> {
  claim every fault in result { took_part(fault, failure) and fault.trigger == trigger }
  claim result.has(Fault { member: failure.writer, side: :writer, trigger })
  claim if failure.reader is some(member) { result.has(Fault { member, side: :reader, trigger }) }

  writer = Fault { member: failure.writer, side: :writer, trigger }
  member = failure.reader else return [writer]
  [writer, Fault { member, side: :reader, trigger }]
}

fn Pattern.add_pass(edit self, sample: Size, writer: Size, reader: Size) {
  for trigger in @tags[sample] + [:samples([sample])] {
    if trigger is not :samples(_) { @working.add(Link { writer, reader, trigger }) }
    @tolerated.add(Fault { member: writer, side: :writer, trigger })
    @tolerated.add(Fault { member: reader, side: :reader, trigger })
  }
}

pub fn Pattern.new(samples: [Sample], found: Evidence) -> Pattern {
  var pattern = Pattern { tags: samples.map(tags_of) }
  for sample, by_writer in found.deliveries {
    for writer in 0..by_writer.size {
      for reader in 0..by_writer.size {
        if found.passed(sample, writer, reader) { pattern.add_pass(sample, writer, reader) }
      }
    }
  }

  for failure in found.failures() {
    if pattern.tagged_suspects(failure).is_empty() {
      pattern.last_resorts.extend(both_sides(failure, :samples([failure.sample])))
    }
  }

  pattern
}

pub fn Pattern.is_tolerated(self, fault: Fault) -> Bool { @tolerated.has(fault) }

// A tag accounts for a failure if no sample that has it ever got through the same way. Other
// partners may do better, since readers can be lenient, and a member often shares a mistake between
// its own writer and reader.
fn Pattern.accounts_for(self, trigger: Trigger, failure: Failure) -> Bool {
  if failure.reader is some(reader) {
    not @working.has(Link { writer: failure.writer, reader, trigger })
  } else {
    not @is_tolerated(Fault { member: failure.writer, side: :writer, trigger })
  }
}

fn Pattern.tagged_suspects(self, failure: Failure) -> List<Fault> {
  claim every fault in result { took_part(fault, failure) }

  // If a reader was involved, neither side is suspected of a feature without the other.
  claim if failure.reader is some(reader) {
    every fault in result {
      result.has(Fault { member: failure.writer, side: :writer, trigger: fault.trigger })
        and result.has(Fault { member: reader, side: :reader, trigger: fault.trigger })
    }
  }

  var suspects = List<Fault>()
  for trigger in @tags[failure.sample] {
    if @accounts_for(trigger, failure) { suspects.append(both_sides(failure, trigger)) }
  }

  suspects
}

// The faults that could each explain a failure. There's at least one, if the failure is from the
// evidence that this pattern was made of.
pub fn Pattern.suspects(self, failure: Failure) -> List<Fault> {
  // Nobody is suspected of a failure that they had no part in.
  claim every fault in result { took_part(fault, failure) }

  on_this_sample = both_sides(failure, :samples([failure.sample]))
  @tagged_suspects(failure) + on_this_sample.filter(fault => @last_resorts.has(fault))
}
