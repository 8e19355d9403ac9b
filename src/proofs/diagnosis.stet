// Why nothing is lost between the evidence, the search's numbers and the findings.
part of diagnosis

spec fn are_positions(numbers: Map<Fault, Size>) -> Bool {
  every at, entry in numbers.entry_list() { entry.value == at }
}

// Whether the clue numbers just those faults that could explain the failure.
spec fn is_clue_for(clue: Clue, suspects: [Fault], facts: Facts, failure: Failure) -> Bool {
  (every at in clue {
    at < suspects.size and facts.could_explain(suspects[at], failure)
  })
    and every fault: Fault {
      if facts.could_explain(fault, failure) {
        any at in clue { suspects.get(at) == fault }
      }
    }
}

spec fn Case.has_clues_of(self, facts: Facts) -> Bool {
  @clues.size == @failures.size
    and every at, clue in @clues { is_clue_for(clue, @suspects, facts, @failures[at]) }
}

spec fn Case.is_of(self, facts: Facts) -> Bool {
  @has_clues_of(facts)
    and every failure: Failure { @failures.has(failure) == facts.found.shows(failure) }
}

proof fn has_no_empty_clue(case: Case, facts: Facts) {
  require case.is_of(facts)
  claim not case.clues.has([])

  prove every at, clue in case.clues { not clue.is_empty() } by {
    fit.some_fault_fits(facts, case.failures[at])
  }
}

// Whether each group only has failures that one of its suspects could explain.
spec fn Case.are_fair(self, shares: [List<(Int, Rank)>], groups: [Group]) -> Bool {
  every group, share in shares {
    every (at, _) in share {
      0 <= at < @clues.size
        and group < groups.size
        and any x in @clues[at] { groups[group].suspects.has(x) }
    }
  }
}

spec fn is_shared(shares: [List<(Int, Rank)>], failure: Int) -> Bool {
  any share in shares {
    any (at, _) in share { at == failure }
  }
}

spec fn Case.has_suspects_of(self, finding: Finding, group: Group) -> Bool {
  finding.needed == group.needed
    and finding.suspects.size == group.suspects.size
    and (every at in group.suspects { at < @suspects.size and finding.suspects.has(@suspects[at]) })
}

spec fn Case.is_finding_for(self, finding: Finding, group: Group, share: [(Int, Rank)]) -> Bool {
  @has_suspects_of(finding, group)
    and finding.failures.has(finding.example)
    and finding.failures.size == share.size
    and every i, (at, _) in share { @failures.get(at) == finding.failures[i] }
}

spec fn Finding.has_sides_of(self, other: Finding) -> Bool {
  @needed == other.needed
    and @suspects.size == other.suspects.size
    and every at, fault in @suspects {
      fault.member == other.suspects[at].member and fault.side == other.suspects[at].side
    }
}

spec fn Finding.is_untagged(self) -> Bool {
  every fault in @suspects { fault.trigger is :samples(_) }
}

spec fn is_merged(apart: [Finding], merged: [Finding]) -> Bool {
  (every failure: Failure { are_listing(merged, failure) == are_listing(apart, failure) })
    and every found: Evidence {
      if (every finding in apart { finding.is_borne_out(found) }) {
        every finding in merged { finding.is_borne_out(found) }
      }
    }
}
