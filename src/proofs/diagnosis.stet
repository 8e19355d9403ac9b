// Why nothing is lost between the evidence, the search's numbers and the findings.
part of diagnosis

spec fn are_positions(numbers: Map<Fault, Size>) -> Bool {
  every at, entry in numbers.entry_list() { entry.value == at }
}

// Whether the clue numbers just those faults that could explain the failure.
spec fn is_clue_for(clue: Clue, suspects: [Fault], facts: Facts, failure: Failure) -> Bool {
  (every at in clue {
    at < suspects.size and facts.could_explain(suspects[at], failure)
  })
    and every fault: Fault {
      if facts.could_explain(fault, failure) {
        any at in clue { suspects.get(at) == fault }
      }
    }
}

spec fn Case.has_clues_of(self, facts: Facts) -> Bool {
  @clues.size == @failures.size
    and every at, clue in @clues { is_clue_for(clue, @suspects, facts, @failures[at]) }
}

spec fn Case.is_of(self, facts: Facts) -> Bool {
  @has_clues_of(facts)
    and @suspects.all_distinct(fault => fault)
    and every failure: Failure { @failures.has(failure) == facts.found.shows(failure) }
}

proof fn has_no_empty_clue(case: Case, facts: Facts) {
  require case.is_of(facts)
  claim not case.clues.has([])
  claim facts.is_explained_by(Explanation { faults: case.suspects })

  prove every at, clue in case.clues { not clue.is_empty() } by {
    fit.some_fault_fits(facts, case.failures[at])
  }
}

// Whether each group only has failures that one of its suspects could explain.
spec fn Case.are_fair(self, shares: [List<(Int, Rank)>], groups: [Group]) -> Bool {
  every group, share in shares {
    every (at, _) in share {
      0 <= at < @clues.size
        and group < groups.size
        and any x in @clues[at] { groups[group].suspects.has(x) }
    }
  }
}

spec fn is_shared(shares: [List<(Int, Rank)>], failure: Int) -> Bool {
  any share in shares {
    any (at, _) in share { at == failure }
  }
}

spec fn Case.has_suspects_of(self, finding: Finding, group: Group) -> Bool {
  finding.needed == group.needed
    and finding.suspects.size == group.suspects.size
    and (every at in group.suspects { at < @suspects.size and finding.suspects.has(@suspects[at]) })
}

spec fn Case.is_finding_for(self, finding: Finding, group: Group, share: [(Int, Rank)]) -> Bool {
  @has_suspects_of(finding, group)
    and finding.failures.has(finding.example)
    and finding.failures.size == share.size
    and every i, (at, _) in share { @failures.get(at) == finding.failures[i] }
}

spec fn Finding.has_sides_of(self, other: Finding) -> Bool {
  @needed == other.needed
    and @suspects.size == other.suspects.size
    and every at, fault in @suspects {
      fault.member == other.suspects[at].member and fault.side == other.suspects[at].side
    }
}

spec fn Finding.is_on_single_samples(self) -> Bool {
  every fault in @suspects { fault.trigger is :samples(_) }
}

spec fn has_sample(suspect: Fault, sample: Size) -> Bool {
  suspect.trigger is :samples(numbers) and numbers.has(sample)
}

spec fn is_merged(apart: [Finding], merged: [Finding]) -> Bool {
  (every failure: Failure { are_listing(merged, failure) == are_listing(apart, failure) })
    and (every fault: Fault { are_naming(merged, fault) == are_naming(apart, fault) })
    and (every explanation: Explanation {
      if are_sure_only_of(apart, explanation) { are_sure_only_of(merged, explanation) }
    })
    and every found: Evidence {
      if (every finding in apart { finding.is_borne_out(found) }) {
        every finding in merged { finding.is_borne_out(found) }
      }
    }
}

proof fn adding_merges(done: [Finding], next: Finding, merged: [Finding]) {
  require is_merged(done, merged)
  claim is_merged(done + [next], merged + [next])
}

proof fn absorbing_merges(
  done: [Finding],
  next: Finding,
  merged: [Finding],
  at: Int,
  both: Finding,
) {
  require is_merged(done, merged), 0 <= at < merged.size
  require merged[at].has_sides_of(next), both.has_sides_of(merged[at])
  require both.example == merged[at].example, both.failures == merged[at].failures + next.failures
  require every fault: Fault {
    both.names(fault) == (merged[at].names(fault) or next.names(fault))
  }

  claim is_merged(done + [next], merged.with_item_at(at, both))

  // The same members are suspected, so each failure still has one that took part.
  prove every failure: Failure {
    both.involves(failure) == merged[at].involves(failure)
      and both.involves(failure) == next.involves(failure)
  }
}

spec fn Case.has_costs(self, costs: [Cost], facts: Facts) -> Bool {
  costs.size == @suspects.size and every at, fault in @suspects {
    costs[at] == 1 + if facts.counts_as_coped_with(fault) { @suspects.size } else { 0 }
  }
}

proof fn some_explanation_is_best(facts: Facts, start: Explanation) {
  require facts.is_explained_by(start)
  decreases (facts.coped_with_count(start), start.faults.size)
  claim any explanation: Explanation { facts.is_best(explanation) }

  prove every other: Explanation {
    if facts.is_explained_by(other) and facts.fits_better(other, start) {
      any explanation: Explanation { facts.is_best(explanation) }
    }
  } by {
    some_explanation_is_best(facts, other)
  }
}

// A best explanation has no fault to spare, so each has a failure to itself.
proof fn has_no_spare(facts: Facts, best: Explanation, at: Int) {
  require facts.is_best(best), 0 <= at < best.faults.size
  claim any failure: Failure {
    facts.found.shows(failure) and facts.could_explain(best.faults[at], failure)
  }

  claim every other, fault in best.faults { other == at or fault != best.faults[at] }

  fewer = Explanation { faults: best.faults.without(at) }
  prove facts.fits_better(fewer, best)
  prove not facts.is_explained_by(fewer)
  prove every other, fault in best.faults { other == at or fewer.faults.has(fault) }
}

spec fn Case.number_of(self, fault: Fault) -> Size { @suspects.find(fault) else 0 }

spec fn Case.choice_of(self, explanation: Explanation) -> Choice {
  Choice { suspects: explanation.faults.map(fault => @number_of(fault)) }
}

// A number that isn't a suspect's is left out.
spec fn Case.faults_of(self, chosen: [Size]) -> [Fault] {
  claim every at in chosen { at >= @suspects.size or result.has(@suspects[at]) }

  last = chosen.last() else return []
  @faults_of(chosen[..chosen.size - 1]) + if last < @suspects.size { [@suspects[last]] } else { [] }
}

spec fn Case.score(self, facts: Facts, faults: [Fault]) -> Int {
  faults.size + @suspects.size * faults.count(fault => facts.counts_as_coped_with(fault))
}

proof fn cost_is_score(case: Case, facts: Facts, costs: [Cost], faults: [Fault]) {
  require case.has_costs(costs, facts), every fault in faults { case.suspects.has(fault) }
  claim faults.map(fault => case.number_of(fault)).sum(x => cover.cost_of(x, costs))
    == case.score(facts, faults)

  if faults.size > 0 { cost_is_score(case, facts, costs, faults[..faults.size - 1]) }
}

proof fn score_is_at_most_cost(case: Case, facts: Facts, costs: [Cost], chosen: [Size]) {
  require case.has_costs(costs, facts)
  claim case.score(facts, case.faults_of(chosen)) <= chosen.sum(x => cover.cost_of(x, costs))

  if chosen.size > 0 {
    score_is_at_most_cost(case, facts, costs, chosen[..chosen.size - 1])
  }
}

proof fn best_has_only_suspects(case: Case, facts: Facts, best: Explanation) {
  require case.is_of(facts), facts.is_best(best)
  claim every fault in best.faults { case.suspects.has(fault) }
  claim best.faults.size <= case.suspects.size

  prove every at, fault in best.faults { case.suspects.has(fault) } by {
    has_no_spare(facts, best, at)
  }

  prove every at, fault in best.faults {
    every other, twin in best.faults { other == at or twin != fault }
  } by {
    has_no_spare(facts, best, at)
  }

  pigeonhole_in_range(best.faults, fault => case.number_of(fault), 0, case.suspects.size)
}

proof fn cover_explains(case: Case, facts: Facts, choice: Choice) {
  require case.is_of(facts), choice.covers(case.clues)
  claim facts.is_explained_by(Explanation { faults: case.faults_of(choice.suspects) })
}

proof fn explanation_covers(case: Case, facts: Facts, explanation: Explanation) {
  require case.is_of(facts), facts.is_explained_by(explanation)
  claim case.choice_of(explanation).covers(case.clues)
}

// A best explanation has no more faults than there are suspects, so one more that's coped with
// outweighs them all.
proof fn best_is_cheapest(case: Case, facts: Facts, costs: [Cost], best: Explanation) {
  require case.is_of(facts), case.has_costs(costs, facts), facts.is_best(best)
  claim case.choice_of(best).is_cheapest(case.clues, costs)

  best_has_only_suspects(case, facts, best)
  explanation_covers(case, facts, best)
  cost_is_score(case, facts, costs, best.faults)
  prove every other: Choice {
    if other.covers(case.clues) { other.cost(costs) >= case.score(facts, best.faults) }
  } by {
    cover_explains(case, facts, other)
    score_is_at_most_cost(case, facts, costs, other.suspects)
  }
}

proof fn ties_are_kept(
  case: Case,
  facts: Facts,
  costs: [Cost],
  groups: [Group],
  findings: [Finding],
) {
  require case.is_of(facts),
    case.has_costs(costs, facts),
    cover.is_solution(groups, case.clues, costs)
  require findings.size == groups.size,
    every at, finding in findings { case.has_suspects_of(finding, groups[at]) }
  claim keep_every_tie(findings, facts)

  prove every best: Explanation {
    if facts.is_best(best) {
      (every fault in best.faults { are_naming(findings, fault) })
        and are_sure_only_of(findings, best)
    }
  } by {
    choice = case.choice_of(best)
    best_is_cheapest(case, facts, costs, best)
    best_has_only_suspects(case, facts, best)
    prove every at, fault in best.faults {
      every other: Fault { stands_for(fault, other) == (other == fault) }
    } by {
      has_no_spare(facts, best, at)
    }

    prove every fault in best.faults { are_naming(findings, fault) } by {
      prove cover.are_naming(groups, case.number_of(fault))
    }

    prove every at, finding in findings {
      if finding.blames_one() { best.faults.has(finding.suspects[0]) }
    } by {
      prove choice.suspects.has(groups[at].suspects[0])
    }
  }
}
