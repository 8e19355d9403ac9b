// What it means for evidence to fit a fault. These definitions are only for claims. They go by the
// samples and the verdicts alone, and share nothing with the code that works out the blame.
import ./evidence { Evidence, Failure, RoundTrip }
import ./faults { Fault, Trigger }
import ./suite { Sample, Side }

// All that a diagnosis has to go on.
pub spec data Facts { samples: List<Sample>, found: Evidence }

pub spec fn took_part(fault: Fault, failure: Failure) -> Bool {
  match fault.side {
    :writer => fault.member == failure.writer
    :reader => failure.reader == fault.member
  }
}

pub spec fn Facts.triggers(self, sample: Int, trigger: Trigger) -> Bool {
  @samples.get(sample) is some(given) and match trigger {
    :every_sample => true
    :feature(name) => given.features.has(name)
    :samples(numbers) => numbers.size == 1 and numbers[0] == sample
    :sometimes => false
  }
}

pub spec fn Facts.is_trip_on(self, trip: RoundTrip, trigger: Trigger) -> Bool {
  @found.came_back(trip.sample, trip.writer, trip.reader) and @triggers(trip.sample, trigger)
}

pub spec fn Facts.got_through(self, writer: Int, reader: Int, trigger: Trigger) -> Bool {
  any trip: RoundTrip {
    @is_trip_on(trip, trigger) and trip.writer == writer and trip.reader == reader
  }
}

// Whether some partner copes with the fault, if it's real.
pub spec fn Facts.is_coped_with(self, fault: Fault) -> Bool {
  any trip: RoundTrip {
    @is_trip_on(trip, fault.trigger)
      and fault.member == if fault.side is :writer { trip.writer } else { trip.reader }
  }
}

// Whether at least one sample came back through this writer or reader.
pub spec fn Facts.works(self, member: Size, side: Side) -> Bool {
  @is_coped_with(Fault { member, side, trigger: :every_sample })
}

// Each sample has a delivery for every member.
pub spec fn Facts.is_any_broken(self) -> Bool {
  @found.deliveries.first() is some(by_writer)
    and any member, _ in by_writer { not @works(member, :writer) or not @works(member, :reader) }
}

// Nobody knows what a broken partner would have coped with, so it's taken to cope with everything.
// This only ranks explanations, and has no say in which faults can explain a failure.
pub spec fn Facts.counts_as_coped_with(self, fault: Fault) -> Bool {
  @is_coped_with(fault) or (@is_any_broken() and @works(fault.member, fault.side))
}

// Whether the failure's sample has this tag, and no sample with it ever got through the same way.
pub spec fn Facts.tag_fits(self, trigger: Trigger, failure: Failure) -> Bool {
  trigger is not :samples(_)
    and @triggers(failure.sample, trigger)
    and if failure.reader is some(reader) {
      not @got_through(failure.writer, reader, trigger)
    } else {
      not @is_coped_with(Fault { member: failure.writer, side: :writer, trigger })
    }
}

pub spec fn Facts.no_tag_fits(self, failure: Failure) -> Bool {
  every trigger: Trigger { not @tag_fits(trigger, failure) }
}

// Whether it's a fault on one sample, and took part in a failure there that no tag fits.
pub spec fn Facts.is_last_resort(self, fault: Fault) -> Bool {
  any failure: Failure {
    @found.shows(failure) and @no_tag_fits(failure) and is_on_sample(fault, failure)
  }
}

pub spec fn is_on_sample(fault: Fault, failure: Failure) -> Bool {
  took_part(fault, failure)
    and fault.trigger is :samples(numbers)
    and numbers.size == 1
    and numbers[0] == failure.sample
}

pub spec fn Facts.could_explain(self, fault: Fault, failure: Failure) -> Bool {
  (took_part(fault, failure) and @tag_fits(fault.trigger, failure))
    or (is_on_sample(fault, failure) and @is_last_resort(fault))
}

// Any set of faults.
pub spec data Explanation { faults: List<Fault> }

pub spec fn Facts.explains(self, faults: [Fault], failure: Failure) -> Bool {
  any fault in faults { @could_explain(fault, failure) }
}

pub spec fn Facts.is_explained_by(self, explanation: Explanation) -> Bool {
  every failure: Failure {
    if @found.shows(failure) { @explains(explanation.faults, failure) }
  }
}

pub spec fn Facts.coped_with_count(self, explanation: Explanation) -> Int {
  explanation.faults.count(fault => @counts_as_coped_with(fault))
}

// Fewer faults that count as coped with, and then fewer in all.
pub spec fn Facts.fits_better(self, a: Explanation, b: Explanation) -> Bool {
  @coped_with_count(a) < @coped_with_count(b)
    or (@coped_with_count(a) == @coped_with_count(b) and a.faults.size < b.faults.size)
}

// Whether it explains every failure, and nothing else that does fits better. Several may tie.
pub spec fn Facts.is_best(self, explanation: Explanation) -> Bool {
  @is_explained_by(explanation) and every other: Explanation {
    if @is_explained_by(other) { not @fits_better(other, explanation) }
  }
}

// Every failure has an explanation.
pub proof fn some_fault_fits(facts: Facts, failure: Failure) {
  require facts.found.shows(failure)
  claim any fault: Fault { facts.could_explain(fault, failure) }

  if facts.no_tag_fits(failure) { both_sides_fit_a_sample(facts, failure) }
}

spec fn Facts.fits_both_sides(self, trigger: Trigger, failure: Failure) -> Bool {
  @could_explain(Fault { member: failure.writer, side: :writer, trigger }, failure)
    and if failure.reader is some(member) {
      @could_explain(Fault { member, side: :reader, trigger }, failure)
    } else {
      true
    }
}

// Neither side is suspected of a feature without the other.
pub proof fn both_sides_fit_a_tag(facts: Facts, fault: Fault, failure: Failure) {
  require facts.could_explain(fault, failure), fault.trigger is not :samples(_)
  claim facts.fits_both_sides(fault.trigger, failure)
}

// Where no feature accounts for a failure, both sides are suspected on that sample.
pub proof fn both_sides_fit_a_sample(facts: Facts, failure: Failure) {
  require facts.found.shows(failure), facts.no_tag_fits(failure)
  claim facts.fits_both_sides(:samples([failure.sample]), failure)
}
