// Tells the findings that a suite already knows about from those that need attention. This only
// has a say in how a finding is reported, and none in what's run, found or saved.
import ./diagnosis { Finding }
import ./evidence { Evidence }
import ./faults { Fault }
import ./fit { took_part }
import ./suite { Side, Suite }

pub spec fn has_entry(suite: Suite, member: Int, side: Side, feature: Str) -> Bool {
  suite.members.get(member) is some(listing)
    and any entry in listing.known { entry.side == side and entry.feature == feature }
}

// Whether the fault's member has an entry for that side, on a feature of this sample.
pub spec fn is_foreseen(suite: Suite, fault: Fault, sample: Int) -> Bool {
  suite.samples.get(sample) is some(given)
    and any feature in given.features { has_entry(suite, fault.member, fault.side, feature) }
}

// Whether it's a listed suspect, and a line that names it alone hides no other command or failure.
spec fn can_stand_for(suite: Suite, fault: Fault, finding: Finding) -> Bool {
  finding.suspects.has(fault)
    and fault.trigger is :feature(name)
    and has_entry(suite, fault.member, fault.side, name)
    and (every rival in finding.suspects {
      rival.member == fault.member and rival.side == fault.side and rival.trigger is :feature(_)
    })
    and every failure in finding.failures { is_foreseen(suite, fault, failure.sample) }
}

// Whether the fault is on a feature, and its member has an entry for that side and feature.
fn is_listed(suite: Suite, fault: Fault) -> Bool {
  claim result
    == (fault.trigger is :feature(name) and has_entry(suite, fault.member, fault.side, name))

  fault.trigger is :feature(name)
    and suite.members[fault.member].known.any(
      entry => entry.side == fault.side and entry.feature == name
    )
}

// The listed fault that a finding is reported as, or none if the finding isn't known.
pub fn fault_of(suite: Suite, finding: Finding) -> Fault? {
  claim if result is some(fault) {
    can_stand_for(suite, fault, finding)
  } else {
    every fault in finding.suspects { not can_stand_for(suite, fault, finding) }
  }

  listed = try finding.suspects.first_where(fault => is_listed(suite, fault))

  // One line names one command, so it can't stand for a tie between a writer and a reader.
  for rival in finding.suspects {
    if rival.member != listed.member or rival.side != listed.side { return none }
    if rival.trigger is not :feature(_) { return none }
  }

  // A tie can take several faults, and the entry for one of them doesn't explain the others.
  for failure in finding.failures {
    features = suite.samples[failure.sample].features
    if not features.any(name => is_listed(suite, Fault { ..listed, trigger: :feature(name) })) {
      return none
    }
  }

  listed
}

pub fn covers(suite: Suite, finding: Finding) -> Bool { fault_of(suite, finding) is not none }

// A failure is only passed over if its own writer or reader has an entry for a feature of its
// sample.
pub proof fn nothing_new_is_quieted(suite: Suite, found: Evidence, finding: Finding) {
  require finding.is_borne_out(found)
  claim if covers(suite, finding) {
    every failure in finding.failures {
      any fault in finding.suspects {
        took_part(fault, failure) and is_foreseen(suite, fault, failure.sample)
      }
    }
  }
}
