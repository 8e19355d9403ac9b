// Blames each command that both failed and passed on one input. That takes no search, since nothing
// that a partner did was different between the tries.
import ./diagnosis { Finding, are_listing }
import ./evidence { Evidence, Failure }
import ./faults { Fault }

// Whether the fault is that of the very command that failed, and not of its partner.
spec fn is_own(fault: Fault, failure: Failure) -> Bool {
  fault.trigger is :sometimes and match fault.side {
    :writer => failure.reader is none and failure.writer == fault.member
    :reader => failure.reader == fault.member
  }
}

// Whether it blames one command alone, and only for failures of its own that were unsteady.
spec fn is_deserved(finding: Finding, found: Evidence) -> Bool {
  finding.blames_one()
    and finding.failures.first() == finding.example
    and every failure in finding.failures {
      found.shows_unsteady(failure) and is_own(finding.suspects[0], failure)
    }
}

fn culprit(failure: Failure) -> Fault {
  member = failure.reader
    else return Fault { member: failure.writer, side: :writer, trigger: :sometimes }
  Fault { member, side: :reader, trigger: :sometimes }
}

fn finding_for(fault: Fault, unsteady: [Failure]) -> Finding {
  failures = unsteady.filter(failure => culprit(failure) == fault)
  Finding { suspects: [fault], needed: 1, failures, example: failures[0] }
}

// One for each unsteady command: writers first, and then in the suite's order of members.
pub fn findings(found: Evidence) -> List<Finding> {
  claim every failure: Failure {
    found.shows_unsteady(failure) == are_listing(result, failure)
  }

  claim every finding in result { is_deserved(finding, found) }

  unsteady = found.unsteady_failures()
  culprits = Set.of(unsteady.map(culprit)).into_list()
  culprits
    .sorted_by(fault => (Int(fault.side), fault.member))
    .map(fault => finding_for(fault, unsteady))
}
