// Tells the findings that a suite already knows about from those that need attention. This only
// has a say in how a finding is reported, and none in what's run, found or saved.
import ./diagnosis { Finding }
import ./faults { Fault }
import ./suite { Suite }

// Whether the fault is on a feature, and its member has an entry for that side and feature.
fn is_listed(tried: Suite, fault: Fault) -> Bool {
  fault.trigger is :feature(name)
    and tried.members[fault.member].known.any(
      entry => entry.side == fault.side and entry.feature == name
    )
}

// The listed fault that a finding is reported as, or none if the finding isn't known.
pub fn fault_of(tried: Suite, finding: Finding) -> Fault? {
  listed = try finding.suspects.first_where(fault => is_listed(tried, fault))

  // One line names one command, so it can't stand for a tie between a writer and a reader.
  for rival in finding.suspects {
    if rival.member != listed.member or rival.side != listed.side { return none }
    if rival.trigger is not :feature(_) { return none }
  }

  // A tie can take several faults, and the entry for one of them doesn't explain the others.
  for failure in finding.failures {
    features = tried.samples[failure.sample].features
    if not features.any(name => is_listed(tried, Fault { ..listed, trigger: :feature(name) })) {
      return none
    }
  }

  listed
}

pub fn covers(tried: Suite, finding: Finding) -> Bool { fault_of(tried, finding) is not none }
