// Which faults could explain a failure.
import ./evidence { Evidence, Failure, RoundTrip }
import ./fit { Facts, is_on_sample, took_part }
import ./suite { Sample, Side }

// The samples on which a fault shows. `samples` is for those that no feature accounts for.
// `sometimes` is for an unsteady command, and explains no other failure.
pub type Trigger = every_sample | feature(Text) | samples(List<Size>) | sometimes

pub data Fault { member: Size, side: Side, trigger: Trigger }

// A writer and a reader, on the samples of one trigger.
data Link { writer: Size, reader: Size, trigger: Trigger }

pub type Pattern {
  // For each sample, the triggers that its tags give it.
  tags: List<List<Trigger>>,
  // The links over which some sample came back.
  working: Set<Link> = Set(),
  // The faults that some partner copes with, if they're real.
  coped_with: Set<Fault> = Set(),
  // The faults on a single sample that some failure has no better explanation than.
  last_resorts: Set<Fault> = Set(),
  // Whether there's a writer or a reader that nothing came back through.
  is_any_broken: Bool = false,
}

// Whether the pattern has these facts' tags and round trips.
spec fn Pattern.has_trips_of(self, facts: Facts) -> Bool {
  @has_tags_of(facts)
    and (every link: Link {
      @working.has(link)
        == (link.trigger is not :samples(_)
          and facts.got_through(link.writer, link.reader, link.trigger))
    })
    and every fault: Fault { @coped_with.has(fault) == facts.is_coped_with(fault) }
}

spec fn Pattern.has_tags_of(self, facts: Facts) -> Bool {
  @tags.size == facts.samples.size and every sample, tags in @tags {
    every trigger: Trigger {
      tags.has(trigger) == (trigger is not :samples(_) and facts.triggers(sample, trigger))
    }
  }
}

pub spec fn Pattern.is_of(self, facts: Facts) -> Bool {
  @has_trips_of(facts)
    and @is_any_broken == facts.is_any_broken()
    and every fault: Fault { @last_resorts.has(fault) == facts.is_last_resort(fault) }
}

fn tags_of(sample: Sample) -> List<Trigger> {
  claim every trigger: Trigger {
    result.has(trigger)
      == (trigger is :every_sample or (trigger is :feature(name) and sample.features.has(name)))
  }

  var tags: List<Trigger> = [:every_sample]
  for feature in sample.features { tags.push(:feature(feature)) }
  tags
}

// The fault on each side that a failure involves.
fn both_sides(failure: Failure, trigger: Trigger) -> List<Fault> {
  claim every fault in result { took_part(fault, failure) and fault.trigger == trigger }
  claim result.has(Fault { member: failure.writer, side: :writer, trigger })
  claim if failure.reader is some(member) { result.has(Fault { member, side: :reader, trigger }) }

  writer = Fault { member: failure.writer, side: :writer, trigger }
  member = failure.reader else return [writer]
  [writer, Fault { member, side: :reader, trigger }]
}

spec fn is_link_of(link: Link, trip: RoundTrip, triggers: [Trigger]) -> Bool {
  link.writer == trip.writer
    and link.reader == trip.reader
    and link.trigger is not :samples(_)
    and triggers.has(link.trigger)
}

spec fn is_fault_of(fault: Fault, trip: RoundTrip, triggers: [Trigger]) -> Bool {
  triggers.has(fault.trigger)
    and fault.member == if fault.side is :writer { trip.writer } else { trip.reader }
}

// Whether this is `earlier` with one more round trip, as far as `triggers` go.
spec fn Pattern.adds(self, earlier: Pattern, trip: RoundTrip, triggers: [Trigger]) -> Bool {
  (every link: Link {
    @working.has(link) == (earlier.working.has(link) or is_link_of(link, trip, triggers))
  })
    and every fault: Fault {
      @coped_with.has(fault)
        == (earlier.coped_with.has(fault) or is_fault_of(fault, trip, triggers))
    }
}

fn Pattern.add_trip(edit self, trip: RoundTrip) {
  claim @tags == old @tags and identical(@last_resorts, old @last_resorts)
  claim trip.sample < @tags.size
    and @adds(old self, trip, @tags[trip.sample] + [:samples([trip.sample])])

  RoundTrip { sample, writer, reader } = trip
  triggers = @tags[sample] + [:samples([sample])]
  for at, trigger in triggers {
    invariant @adds(old self, trip, triggers[..at])

    if trigger is not :samples(_) { @working.add(Link { writer, reader, trigger }) }
    @coped_with.add(Fault { member: writer, side: :writer, trigger })
    @coped_with.add(Fault { member: reader, side: :reader, trigger })
  }
}

fn Pattern.of_trips(samples: [Sample], found: Evidence) -> Pattern {
  spec facts = Facts { samples, found }
  claim result.has_trips_of(facts) and result.last_resorts.is_empty()

  var pattern = Pattern { tags: samples.map(tags_of) }
  trips = found.round_trips()
  for at, trip in trips {
    invariant pattern.has_tags_of(facts) and pattern.last_resorts.is_empty()
    invariant every link: Link {
      pattern.working.has(link)
        == (link.trigger is not :samples(_) and any earlier in trips[..at] {
          facts.is_trip_on(earlier, link.trigger)
            and earlier.writer == link.writer
            and earlier.reader == link.reader
        })
    }

    invariant every fault: Fault {
      pattern.coped_with.has(fault) == any earlier in trips[..at] {
        facts.is_trip_on(earlier, fault.trigger)
          and fault.member == if fault.side is :writer { earlier.writer } else { earlier.reader }
      }
    }

    pattern.add_trip(trip)
  }

  pattern
}

pub fn Pattern.new(samples: [Sample], found: Evidence) -> Pattern {
  spec facts = Facts { samples, found }
  claim result.is_of(facts)

  var pattern = Pattern.of_trips(samples, found)
  failures = found.failures()
  for at, failure in failures {
    invariant pattern.has_trips_of(facts)
    invariant every fault: Fault {
      pattern.last_resorts.has(fault) == any earlier in failures[..at] {
        facts.no_tag_fits(earlier) and is_on_sample(fault, earlier)
      }
    }

    if pattern.tagged_suspects(failure).is_empty() {
      prove facts.no_tag_fits(failure)
      pattern.last_resorts.extend(both_sides(failure, :samples([failure.sample])))
    } else {
      prove not facts.no_tag_fits(failure)
    }
  }

  member_count = found.deliveries.first()?.size else 0
  pattern.is_any_broken = not pattern.all_work(member_count)
  pattern
}

fn Pattern.is_coped_with(self, fault: Fault) -> Bool { @coped_with.has(fault) }

fn Pattern.works(self, member: Size, side: Side) -> Bool {
  @is_coped_with(Fault { member, side, trigger: :every_sample })
}

fn Pattern.all_work(self, member_count: Size) -> Bool {
  claim result
    == every member in 0..member_count { @works(member, :writer) and @works(member, :reader) }

  for member in 0..member_count {
    if not @works(member, :writer) or not @works(member, :reader) { return false }
  }

  true
}

// A broken partner might have coped with any fault, so its failures mustn't settle a tie.
pub fn Pattern.counts_as_coped_with(self, fault: Fault) -> Bool {
  @is_coped_with(fault) or (@is_any_broken and @works(fault.member, fault.side))
}

// A tag accounts for a failure if no sample that has it ever got through the same way. Other
// partners may do better, since readers can be lenient, and a member often shares a mistake between
// its own writer and reader.
fn Pattern.accounts_for(self, trigger: Trigger, failure: Failure) -> Bool {
  claim every facts: Facts {
    if @has_trips_of(facts)
        and trigger is not :samples(_)
        and facts.triggers(failure.sample, trigger) {
      result == facts.tag_fits(trigger, failure)
    }
  }

  if failure.reader is some(reader) {
    not @working.has(Link { writer: failure.writer, reader, trigger })
  } else {
    not @is_coped_with(Fault { member: failure.writer, side: :writer, trigger })
  }
}

fn Pattern.tagged_suspects(self, failure: Failure) -> List<Fault> {
  claim every facts: Facts {
    if @has_trips_of(facts) {
      every fault: Fault {
        result.has(fault) == (took_part(fault, failure) and facts.tag_fits(fault.trigger, failure))
      }
    }
  }

  claim every facts: Facts {
    if @has_trips_of(facts) { result.is_empty() == facts.no_tag_fits(failure) }
  }

  claim every fault in result { took_part(fault, failure) }

  // If a reader was involved, neither side is suspected of a feature without the other.
  claim if failure.reader is some(reader) {
    every fault in result {
      result.has(Fault { member: failure.writer, side: :writer, trigger: fault.trigger })
        and result.has(Fault { member: reader, side: :reader, trigger: fault.trigger })
    }
  }

  var suspects = List<Fault>()
  for at, trigger in @tags[failure.sample] {
    invariant every fault: Fault {
      suspects.has(fault)
        == (took_part(fault, failure)
          and @tags[failure.sample][..at].has(fault.trigger)
          and @accounts_for(fault.trigger, failure))
    }

    if @accounts_for(trigger, failure) { suspects.append(both_sides(failure, trigger)) }
  }

  suspects
}

// The faults that could each explain a failure. There's at least one, if the failure is from the
// evidence that this pattern was made of.
pub fn Pattern.suspects(self, failure: Failure) -> List<Fault> {
  // Nobody is suspected of a failure that they had no part in.
  claim every fault in result { took_part(fault, failure) }
  claim every facts: Facts {
    if @is_of(facts) {
      every fault: Fault { result.has(fault) == facts.could_explain(fault, failure) }
    }
  }

  claim every facts: Facts {
    if @is_of(facts) and facts.found.shows(failure) { not result.is_empty() }
  }

  on_this_sample = both_sides(failure, :samples([failure.sample]))
  @tagged_suspects(failure) + on_this_sample.filter(fault => @last_resorts.has(fault))
}
