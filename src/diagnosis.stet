// Looks for a small set of faults that explains every failure. A fault that some partner copes with
// fits the evidence less well than one that nobody does, so the best set has the fewest of those,
// and then the fewest in all. Any other tie is reported. A broken partner is taken to cope with
// every fault of a writer or reader that works.
part proofs/diagnosis

import ./cover { Choice, Clue, Cost, Group, least_cost }
import ./evidence { Evidence, Failure }
import ./faults { Fault, Pattern }
import ./fit { Explanation, Facts, took_part }
import ./suite { Sample }

// A few seconds' search for each tangle of failures. It's in steps and not in time, so that a
// slower machine gives the same report.
const default_effort = 250_000_000

// `needed` of the suspects are at fault, and the evidence doesn't say which. It's none if the
// search gave up. `example` is one of `failures`.
pub data Finding { suspects: List<Fault>, needed: Int?, failures: List<Failure>, example: Failure }

// Whether its failures really happened, and one of its suspects took part in each.
pub spec fn Finding.is_borne_out(self, found: Evidence) -> Bool {
  @failures.has(@example)
    and every failure in @failures { found.shows(failure) and @involves(failure) }
}

pub spec fn Finding.involves(self, failure: Failure) -> Bool {
  any suspect in @suspects { took_part(suspect, failure) }
}

pub spec fn are_listing(findings: [Finding], failure: Failure) -> Bool {
  any finding in findings { finding.failures.has(failure) }
}

// A suspect on several samples stands for a fault on each.
pub spec fn stands_for(suspect: Fault, fault: Fault) -> Bool {
  suspect.member == fault.member and suspect.side == fault.side and match suspect.trigger {
    :samples(numbers) => fault.trigger is :samples(one) and one.size == 1 and numbers.has(one[0])
    else => suspect.trigger == fault.trigger
  }
}

pub spec fn Finding.names(self, fault: Fault) -> Bool {
  any suspect in @suspects { stands_for(suspect, fault) }
}

pub spec fn are_naming(findings: [Finding], fault: Fault) -> Bool {
  any finding in findings { finding.names(fault) }
}

pub spec fn Finding.blames_one(self) -> Bool { @needed is not none and @suspects.size == 1 }

// Whether the explanation has each fault that's blamed alone.
pub spec fn are_sure_only_of(findings: [Finding], explanation: Explanation) -> Bool {
  every finding in findings {
    every fault: Fault {
      if finding.blames_one() and finding.names(fault) { explanation.faults.has(fault) }
    }
  }
}

// Whether every fault of every best explanation is named, and only one that's in all of them is
// blamed alone. So if two faults tie, both are named, and each of them as a possibility.
pub spec fn keep_every_tie(findings: [Finding], facts: Facts) -> Bool {
  every explanation: Explanation {
    if facts.is_best(explanation) {
      (every fault in explanation.faults { are_naming(findings, fault) })
        and are_sure_only_of(findings, explanation)
    }
  }
}

// The promise itself. If a reader's fault would do as well as a writer's, or the other way round,
// then both are named, and neither is blamed alone.
pub proof fn rivals_are_both_possible(
  facts: Facts,
  findings: [Finding],
  best: Explanation,
  at: Int,
  rival: Fault,
) {
  require keep_every_tie(findings, facts), facts.is_best(best), 0 <= at < best.faults.size

  fault = best.faults[at]

  // Where a partner is broken, it's enough that both of them work.
  require rival.side != fault.side
  require facts.counts_as_coped_with(rival) == facts.counts_as_coped_with(fault)
    or (facts.is_any_broken()
      and facts.works(rival.member, rival.side)
      and facts.works(fault.member, fault.side))
  require every failure: Failure {
    if facts.found.shows(failure) and facts.could_explain(fault, failure) {
      facts.could_explain(rival, failure)
    }
  }

  claim are_naming(findings, fault) and are_naming(findings, rival)
  claim every finding in findings {
    if finding.names(fault) or finding.names(rival) { not finding.blames_one() }
  }

  swapped = Explanation { faults: best.faults.with_item_at(at, rival) }

  // The swap gives another best explanation, and each of the two lacks the other's fault.
  prove facts.is_best(swapped)
  has_no_spare(facts, best, at)
  has_no_spare(facts, swapped, at)
  prove not swapped.faults.has(fault) and not best.faults.has(rival)
}

// The failures, with a clue for each. A clue's numbers are positions in `suspects`.
data Case { failures: List<Failure>, clues: List<Clue>, suspects: List<Fault> }

fn Case.new(pattern: Pattern, take failures: List<Failure>) -> Case {
  claim result.failures == old failures and result.clues.size == result.failures.size
  claim every facts: Facts {
    if pattern.is_of(facts) { result.has_clues_of(facts) }
  }

  var numbers = Map<Fault, Size>(), clues = List<Clue>()
  for done, failure in failures {
    invariant clues.size == done and are_positions(numbers)
    invariant every facts: Facts {
      if pattern.is_of(facts) {
        every at, clue in clues { is_clue_for(clue, numbers.keys(), facts, failures[at]) }
      }
    }

    suspects = pattern.suspects(failure)
    clues.push(number(suspects, edit numbers))
    prove every facts: Facts {
      if pattern.is_of(facts) { is_clue_for(clues[done], numbers.keys(), facts, failure) }
    }
  }

  Case { failures, clues, suspects: numbers.keys() }
}

// A fault that's new gets the next number.
fn number(suspects: [Fault], edit numbers: Map<Fault, Size>) -> Clue {
  proved require are_positions(numbers)
  claim are_positions(numbers) and (old numbers).keys().is_prefix_of(numbers.keys())
  claim every at in result { at < numbers.size and suspects.has(numbers.keys()[at]) }
  claim every fault in suspects {
    any at in result { numbers.keys()[at] == fault }
  }

  var clue: Clue = []
  for done, fault in suspects {
    invariant are_positions(numbers) and (old numbers).keys().is_prefix_of(numbers.keys())
    invariant clue.size == done
      and every i, at in clue { at < numbers.size and numbers.keys()[at] == suspects[i] }

    next = numbers.size
    clue.push(numbers.get_or_insert(fault, next))
  }

  clue.sorted()
}

// A fault that some partner copes with costs more than any number that nobody does. So where those
// are enough, even a search that gives up names no others.
fn Case.costs(self, pattern: Pattern) -> List<Cost> {
  claim every facts: Facts {
    if pattern.is_of(facts) { @has_costs(result, facts) }
  }

  dear = (@suspects.size + 1) * least_cost
  @suspects.map(fault => if pattern.counts_as_coped_with(fault) { dear } else { least_cost })
}

// How well a failure shows a finding, where less is better: no other finding should explain it, all
// of this one's suspects should, and then the sample should be simple.
data Rank is Ordered { others: Int, left_out: Int, features: Int, bytes: Int }

// For each group, the positions of its failures and how well each one shows it. A failure that's
// explained for certain is no evidence for a tie.
fn Case.share_out(self, groups: [Group], samples: [Sample]) -> List<List<(Int, Rank)>> {
  proved require cover.are_covering(groups, @clues)
  claim result.size == groups.size and @are_fair(result, groups)
  claim every at in 0..@clues.size { is_shared(result, at) }

  group_of = group_by_suspect(groups)
  var shares = List.filled(groups.size, List<(Int, Rank)>())
  for at, clue in @clues {
    named = clue.filter_map(suspect => group_of.get(suspect))
    prove every group in named {
      0 <= group < groups.size and any x in clue { groups[group].suspects.has(x) }
    }

    // The groups cover every clue, so no failure is left out.
    prove not named.is_empty()
    certain = named.filter(group => groups[group].suspects.size == 1)
    sample = samples[@failures[at].sample]
    sharing = Set.of(if certain.is_empty() { named } else { certain }).into_list()
    prove not sharing.is_empty() and every group in sharing { named.has(group) }
    for done, group in sharing {
      invariant shares.size == groups.size and @are_fair(shares, groups)
      invariant every earlier in 0..at { is_shared(shares, earlier) }
      invariant done == 0 or is_shared(shares, at)

      own = named.count(other => other == group)
      rank = Rank {
        others: named.size - own,
        left_out: groups[group].suspects.size - own,
        features: sample.features.size,
        bytes: sample.contents.size,
      }

      shares[group].push((at, rank))
    }
  }

  shares
}

fn group_by_suspect(groups: [Group]) -> Map<Size, Int> {
  claim every suspect, at in result { 0 <= at < groups.size and groups[at].suspects.has(suspect) }
  claim every group in groups {
    every suspect in group.suspects { result.has(suspect) }
  }

  var group_of = Map<Size, Int>()
  for at, group in groups {
    for suspect in group.suspects { group_of[suspect] = at }
  }

  group_of
}

fn Case.finding(self, group: Group, share: [(Int, Rank)]) -> Finding {
  claim @is_finding_for(result, group, share)

  (example, _) = share.min_by(((_, rank)) => rank) else panic("no group is needless")
  suspects = group.suspects.map(suspect => @suspects[suspect])
  Finding {
    suspects: suspects.sorted_by(fault => (Int(fault.side), fault.member)),
    needed: group.needed,
    failures: share.map(((failure, _)) => @failures[failure]),
    example: @failures[example],
  }
}

fn Case.findings(self, groups: [Group], samples: [Sample]) -> List<Finding> {
  proved require cover.are_covering(groups, @clues) and @clues.size == @failures.size
  claim result.size == groups.size
    and every at, finding in result { @has_suspects_of(finding, groups[at]) }
  claim every failure in @failures { are_listing(result, failure) }
  claim every facts: Facts {
    if @is_of(facts) {
      every finding in result { finding.is_borne_out(facts.found) }
    }
  }

  shares = @share_out(groups, samples)
  var findings = List<Finding>()
  for at, share in shares { findings.push(@finding(groups[at], share)) }

  findings
}

// Whether both findings are about samples that no feature accounts for, and point at the same
// writers and readers.
fn Finding.is_like(self, other: Finding) -> Bool {
  claim if result {
    @has_sides_of(other) and @is_on_single_samples() and other.is_on_single_samples()
  }

  if @needed != other.needed or @suspects.size != other.suspects.size { return false }
  for at, fault in @suspects {
    twin = other.suspects[at]
    if fault.member != twin.member or fault.side != twin.side { return false }
    if fault.trigger is not :samples(_) or twin.trigger is not :samples(_) { return false }
  }

  true
}

fn Finding.absorb(edit self, take other: Finding) {
  proved require @has_sides_of(other) and @is_on_single_samples() and other.is_on_single_samples()
  claim @has_sides_of(old self) and @example == old @example
  claim @failures == old @failures + (old other).failures
  claim every fault: Fault {
    @names(fault) == ((old self).names(fault) or (old other).names(fault))
  }

  for at, twin in other.suspects {
    invariant @has_sides_of(old self) and @is_on_single_samples()
    invariant every i, suspect in @suspects {
      every sample: Size {
        has_sample(suspect, sample)
          == (has_sample((old self).suspects[i], sample)
            or (i < at and has_sample(other.suspects[i], sample)))
      }
    }

    if edit @suspects[at].trigger is :samples(mine) and twin.trigger is :samples(theirs) {
      mine.extend(theirs)
      mine.sort()
    }
  }

  @failures.append(other.failures)
}

// Samples that no feature accounts for are diagnosed one by one, so that blame for one can't settle
// a tie on another. Those that came out alike are reported together.
fn merge_alike(take findings: List<Finding>) -> List<Finding> {
  claim is_merged(old findings, result)

  var merged = List<Finding>()
  for done, finding in take findings {
    invariant is_merged((old findings)[..done], merged)

    spec (earlier, next) = (merged, finding)
    if merged.find_where(other => other.is_like(finding)) is some(at) {
      merged[at].absorb(finding)
      proof absorbing_merges((old findings)[..done], next, earlier, at, merged[at])
    } else {
      merged.push(finding)
      proof adding_merges((old findings)[..done], next, earlier)
    }
  }

  merged
}

// The findings that name one suspect come first, and then those that explain most.
pub fn diagnose(samples: [Sample], found: Evidence, effort: Int = default_effort) -> List<Finding> {
  spec facts = Facts { samples, found }
  claim keep_every_tie(result, facts)
  claim any explanation: Explanation { facts.is_best(explanation) }

  // Every failure is in a finding, and nobody is blamed for one that they had no part in.
  claim every failure: Failure { found.shows(failure) == are_listing(result, failure) }
  claim every finding in result { finding.is_borne_out(found) }

  pattern = Pattern(samples, found)
  case = Case(pattern, found.failures())
  prove case.is_of(facts)
  proof has_no_empty_clue(case, facts)
  proof some_explanation_is_best(facts, Explanation { faults: case.suspects })
  costs = case.costs(pattern)
  groups = cover.solve(case.clues, costs, effort)
  findings = case.findings(groups, samples)
  proof ties_are_kept(case, facts, costs, groups, findings)
  merged = merge_alike(findings)
  prove keep_every_tie(merged, facts)
  merged.sorted_by(finding => (finding.suspects.size > 1, -finding.failures.size))
}
