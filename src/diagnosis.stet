// Looks for a small set of faults that explains every failure. A fault that some partner copes with
// fits the evidence less well than one that nobody does, so the best set has the fewest of those,
// and then the fewest in all. Any other tie is reported.
import ./cover { Clue, Cost, Group }
import ./evidence { Evidence, Failure }
import ./faults { Fault, Pattern }
import ./suite { Sample }

// A few seconds' search for each tangle of failures.
const default_effort = 5_000_000

// `needed` of the suspects are at fault, and the evidence doesn't say which. It's none if the
// search gave up. `example` is one of `failures`.
pub data Finding { suspects: List<Fault>, needed: Int?, failures: List<Failure>, example: Failure }

// The failures, with a clue for each. A clue's numbers are positions in `suspects`.
data Case { failures: List<Failure>, clues: List<Clue>, suspects: List<Fault> }

fn Case.new(pattern: Pattern, take failures: List<Failure>) -> Case {
  var numbers = Map<Fault, Size>(), clues = List<Clue>()
  for failure in failures {
    var clue: Clue = []
    for fault in pattern.suspects(failure) {
      next = numbers.size
      clue.push(numbers.get_or_insert(fault, next))
    }

    clues.push(clue.sorted())
  }

  Case { failures, clues, suspects: numbers.keys() }
}

// Being tolerated costs more than any number of faults that aren't.
fn Case.costs(self, pattern: Pattern) -> List<Cost> {
  @suspects.map(fault => 1 + if pattern.is_tolerated(fault) { @suspects.size } else { 0 })
}

// How well a failure shows a finding, where less is better: no other finding should explain it, all
// of this one's suspects should, and then the sample should be simple.
data Rank is Ordered { others: Int, left_out: Int, features: Int, bytes: Int }

// For each group, the positions of its failures and how well each one shows it. A failure that's
// explained for certain is no evidence for a tie.
fn Case.share_out(self, groups: [Group], samples: [Sample]) -> List<List<(Int, Rank)>> {
  var group_of = Map<Size, Int>()
  for at, group in groups {
    for suspect in group.suspects { group_of[suspect] = at }
  }

  var shares = List.filled(groups.size, List<(Int, Rank)>())
  for at, clue in @clues {
    named = clue.filter_map(suspect => group_of.get(suspect))
    certain = named.filter(group => groups[group].suspects.size == 1)
    if named.is_empty() { panic("the groups cover every clue") }
    sample = samples[@failures[at].sample]
    for group in Set.of(if certain.is_empty() { named } else { certain }) {
      own = named.count(other => other == group)
      rank = Rank {
        others: named.size - own,
        left_out: groups[group].suspects.size - own,
        features: sample.features.size,
        bytes: sample.contents.size,
      }

      shares[group].push((at, rank))
    }
  }

  shares
}

// Whether both findings are about untagged samples, and point at the same writers and readers.
fn Finding.is_like(self, other: Finding) -> Bool {
  if @needed != other.needed or @suspects.size != other.suspects.size { return false }
  for at, fault in @suspects {
    twin = other.suspects[at]
    if fault.member != twin.member or fault.side != twin.side { return false }
    if fault.trigger is not :samples(_) or twin.trigger is not :samples(_) { return false }
  }

  true
}

fn Finding.absorb(edit self, take other: Finding) {
  for at, twin in other.suspects {
    if edit @suspects[at].trigger is :samples(mine) and twin.trigger is :samples(theirs) {
      mine.extend(theirs)
      mine.sort()
    }
  }

  @failures.append(other.failures)
}

// Untagged samples are diagnosed one by one, so that blame for one can't settle a tie on another.
// Those that came out alike are reported together.
fn merge_alike(take findings: List<Finding>) -> List<Finding> {
  var merged = List<Finding>()
  for finding in take findings {
    if merged.find_where(earlier => earlier.is_like(finding)) is some(at) {
      merged[at].absorb(finding)
    } else {
      merged.push(finding)
    }
  }

  merged
}

// The findings that name one suspect come first, and then those that explain most.
pub fn diagnose(samples: [Sample], found: Evidence, effort: Int = default_effort) -> List<Finding> {
  pattern = Pattern(samples, found)
  case = Case(pattern, found.failures())
  groups = cover.solve(case.clues, case.costs(pattern), effort)

  var findings = List<Finding>()
  for at, share in case.share_out(groups, samples) {
    (example, _) = share.min_by(((_, rank)) => rank) else panic("no group is needless")
    suspects = groups[at].suspects.map(suspect => case.suspects[suspect])
    findings.push(Finding {
      suspects: suspects.sorted_by(fault => (Int(fault.side), fault.member)),
      needed: groups[at].needed,
      failures: share.map(((failure, _)) => case.failures[failure]),
      example: case.failures[example],
    })
  }

  merge_alike(findings).sorted_by(finding => (finding.suspects.size > 1, -finding.failures.size))
}
