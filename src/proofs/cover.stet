// Why the search loses no cheapest cover.
part of cover

spec fn mentions(clues: [Clue], suspect: Size) -> Bool {
  any clue in clues { clue.has(suspect) }
}

spec fn are_apart(a: [Clue], b: [Clue]) -> Bool {
  every suspect: Size { not (mentions(a, suspect) and mentions(b, suspect)) }
}

spec fn have_same_covers(a: [Clue], b: [Clue]) -> Bool {
  every choice: Choice { choice.covers(a) == choice.covers(b) }
}

// Whether the covers of `clues` are those of `a` together with those of `b`.
spec fn is_either(clues: [Clue], a: [Clue], b: [Clue]) -> Bool {
  every choice: Choice {
    choice.covers(clues) == (choice.covers(a) or choice.covers(b))
  }
}

spec fn costs_at_least(clues: [Clue], costs: [Cost], least: Int) -> Bool {
  every choice: Choice {
    if choice.covers(clues) { choice.cost(costs) >= least }
  }
}

// Whether one of `clues` has no suspect that `clue` lacks.
spec fn implies(clues: [Clue], clue: Clue) -> Bool {
  any shorter in clues {
    every suspect in shorter { clue.has(suspect) }
  }
}

spec fn is_split_into(clues: [Clue], parts: [List<Clue>]) -> Bool {
  (every clue in clues {
    any part in parts { part.has(clue) }
  })
    and (every part in parts {
      every clue in part { clues.has(clue) }
    })
    and every i in 0..parts.size {
      every j in 0..parts.size { i == j or are_apart(parts[i], parts[j]) }
    }
}

// Whether the first clue of each of these suspects is in the set that has this root.
spec fn is_linked(links: graph.UnionFind, first_clue: Marks, suspects: [Size], root: Int) -> Bool {
  every suspect in suspects {
    first_clue.get(suspect) is some(first) and links.smallest_in_set(first) == root
  }
}

spec fn can_pay(unspent: Marks, costs: [Cost], suspect: Size) -> Int {
  unspent.get(suspect) else cost_of(suspect, costs)
}

// Whether every cover has paid `total`, on top of what its suspects can still pay.
spec fn has_charged(unspent: Marks, costs: [Cost], clues: [Clue], total: Int) -> Bool {
  (every suspect: Size { can_pay(unspent, costs, suspect) >= 0 }) and every choice: Choice {
    if choice.covers(clues) {
      choice.cost(costs) >= total + choice.suspects.sum(x => can_pay(unspent, costs, x))
    }
  }
}

spec fn is_charged(earlier: Marks, later: Marks, costs: [Cost], clue: [Size], charge: Int) -> Bool {
  every x: Size {
    can_pay(later, costs, x) == can_pay(earlier, costs, x) - if clue.has(x) { charge } else { 0 }
  }
}

proof fn someone_pays(
  earlier: Marks,
  later: Marks,
  costs: [Cost],
  clue: [Size],
  charge: Int,
  chosen: [Size],
) {
  require charge >= 0, is_charged(earlier, later, costs, clue, charge)
  claim chosen.sum(x => can_pay(later, costs, x))
    <= chosen.sum(x => can_pay(earlier, costs, x))
      - if chosen.any(x => clue.has(x)) { charge } else { 0 }
}

spec fn Choice.within(self, clues: [Clue]) -> Choice {
  Choice { suspects: @suspects.filter(x => mentions(clues, x)) }
}

spec fn Choice.outside(self, clues: [Clue]) -> Choice {
  Choice { suspects: @suspects.filter(x => not mentions(clues, x)) }
}

proof fn splits_in_two(choice: Choice, clues: [Clue], costs: [Cost]) {
  claim choice.cost(costs) == choice.within(clues).cost(costs) + choice.outside(clues).cost(costs)
  claim every x: Size {
    choice.within(clues).suspects.has(x) == (choice.suspects.has(x) and mentions(clues, x))
  }

  claim every x: Size {
    choice.outside(clues).suspects.has(x) == (choice.suspects.has(x) and not mentions(clues, x))
  }
}

// A cover of two lists of clues that are apart is a cover of each, with nothing paid for twice.
proof fn covers_each(choice: Choice, a: [Clue], b: [Clue], costs: [Cost]) {
  require are_apart(a, b), choice.covers(a + b)
  claim choice.within(a).covers(a) and choice.outside(a).covers(b)
}

proof fn bounds_add_up(a: [Clue], b: [Clue], costs: [Cost], for_a: Int, for_b: Int) {
  require are_apart(a, b), costs_at_least(a, costs, for_a), costs_at_least(b, costs, for_b)
  claim costs_at_least(a + b, costs, for_a + for_b)

  prove every choice: Choice {
    if choice.covers(a + b) { choice.cost(costs) >= for_a + for_b }
  } by {
    covers_each(choice, a, b, costs)
  }
}

proof fn summaries_join(
  whole: Cheapest,
  first: Cheapest,
  second: Cheapest,
  a: [Clue],
  b: [Clue],
  costs: [Cost],
) {
  require whole.is_join_of(first, second), are_apart(a, b)
  require first.sums_up(a, costs), second.sums_up(b, costs)
  claim whole.sums_up(a + b, costs)

  sum_join(first.example, second.example, x => cost_of(x, costs))
  prove whole.has_example(a + b, costs)
  prove every choice: Choice {
    if choice.covers(a + b) { whole.allows(choice, costs) }
  } by {
    covers_each(choice, a, b, costs)
    splits_in_two(choice, a, costs)
    prove first.allows(choice.within(a), costs) and second.allows(choice.outside(a), costs)
  }
}

// The clues of the parts in a range.
spec fn joined(parts: [List<Clue>], from: Int, to: Int) -> [Clue] {
  require 0 <= from, to <= parts.size
  decreases to - from
  claim every clue in result {
    any at in from..to { parts[at].has(clue) }
  }

  claim every at in from..to {
    every clue in parts[at] { result.has(clue) }
  }

  if to <= from { [] } else { joined(parts, from, to - 1) + parts[to - 1] }
}

proof fn ranges_are_apart(clues: [Clue], parts: [List<Clue>], from: Int, middle: Int, to: Int) {
  require is_split_into(clues, parts), 0 <= from <= middle <= to <= parts.size
  claim are_apart(joined(parts, from, middle), joined(parts, middle, to))
}

spec fn are_bounds_of(bounds: [Int], parts: [List<Clue>], costs: [Cost]) -> Bool {
  bounds.size == parts.size and every at, part in parts { costs_at_least(part, costs, bounds[at]) }
}

// If the parts before `from` cost `spent`, the rest add at least their bounds.
proof fn rest_costs_its_bounds(
  clues: [Clue],
  parts: [List<Clue>],
  bounds: [Int],
  costs: [Cost],
  from: Int,
  spent: Int,
) {
  require is_split_into(clues, parts), are_bounds_of(bounds, parts, costs), 0 <= from <= parts.size
  require costs_at_least(joined(parts, 0, from), costs, spent)
  decreases parts.size - from
  claim costs_at_least(clues, costs, spent + bounds[from..].sum())

  if from < parts.size {
    bounds_add_up(joined(parts, 0, from), parts[from], costs, spent, bounds[from])
    rest_costs_its_bounds(clues, parts, bounds, costs, from + 1, spent + bounds[from])
  }
}

proof fn parts_have_same_covers(clues: [Clue], parts: [List<Clue>]) {
  require is_split_into(clues, parts)
  claim have_same_covers(clues, joined(parts, 0, parts.size))
}

proof fn nothing_sums_up(empty: Cheapest, costs: [Cost]) {
  require empty.cost == 0, empty.example.is_empty(), empty.in_all.is_empty()
  claim empty.sums_up([], costs)
}

spec fn left_by(pivot: Size, clues: [Clue]) -> [Clue] { clues.filter(clue => not clue.has(pivot)) }

proof fn pivot_covers_the_others(clues: [Clue], pivot: Size) {
  claim have_same_covers(clues + [[pivot]], left_by(pivot, clues) + [[pivot]])
  claim are_apart(left_by(pivot, clues), [[pivot]])
}

proof fn pivot_adds_its_cost(clues: [Clue], pivot: Size, costs: [Cost], least: Int) {
  cost = cost_of(pivot, costs)
  claim if costs_at_least(left_by(pivot, clues), costs, least - cost) {
    costs_at_least(clues + [[pivot]], costs, least)
  } by {
    bounds_add_up(left_by(pivot, clues), [[pivot]], costs, least - cost, cost)
  }
}

proof fn pivot_joins(
  whole: Cheapest,
  rest: Cheapest,
  alone: Cheapest,
  clues: [Clue],
  pivot: Size,
  costs: [Cost],
) {
  require whole.is_join_of(rest, alone), rest.sums_up(left_by(pivot, clues), costs)
  require alone.cost == cost_of(pivot, costs), alone.example == [pivot]
  require alone.in_any.has(pivot), every x in alone.in_all { x == pivot }
  claim whole.sums_up(clues + [[pivot]], costs)

  pivot_covers_the_others(clues, pivot)
  summaries_join(whole, rest, alone, left_by(pivot, clues), [[pivot]], costs)
}

// A cheapest cover has no suspect to spare.
proof fn has_no_spare(choice: Choice, clues: [Clue], costs: [Cost], suspect: Size) {
  require choice.is_cheapest(clues, costs), choice.suspects.has(suspect)
  claim any clue in clues {
    clue.has(suspect) and every x in clue { x == suspect or not choice.suspects.has(x) }
  }

  prove not choice.outside([[suspect]]).covers(clues)
}

// If it were dearer than need be in one part, it could be made cheaper there.
proof fn is_cheapest_in_part(
  choice: Choice,
  clues: [Clue],
  parts: [List<Clue>],
  at: Int,
  costs: [Cost],
) {
  require choice.is_cheapest(clues, costs), is_split_into(clues, parts), 0 <= at < parts.size
  claim choice.within(parts[at]).is_cheapest(parts[at], costs)

  part = parts[at]
  splits_in_two(choice, part, costs)
  prove choice.within(part).covers(part)
  prove every clue in clues {
    part.has(clue) or every x in clue { not mentions(part, x) }
  }

  prove every other: Choice {
    if other.covers(part) { other.cost(costs) >= choice.within(part).cost(costs) }
  } by {
    swapped = Choice { suspects: other.suspects + choice.outside(part).suspects }
    prove every x: Size {
      swapped.suspects.has(x) == (other.suspects.has(x) or choice.outside(part).suspects.has(x))
    }

    prove swapped.covers(clues)
  }
}

proof fn has_only_suspects(clues: [Clue], costs: [Cost]) {
  claim every choice: Choice {
    if choice.is_cheapest(clues, costs) {
      every x in choice.suspects { mentions(clues, x) }
    }
  } by {
    prove every x in choice.suspects { mentions(clues, x) } by {
      has_no_spare(choice, clues, costs, x)
    }
  }
}

proof fn giving_up_agrees(group: Group, clues: [Clue], costs: [Cost]) {
  require group.needed is none, every x: Size { group.suspects.has(x) == mentions(clues, x) }
  claim is_solution([group], clues, costs)

  has_only_suspects(clues, costs)
}

// Whether `narrowed` has only lost suspects, and none that a cheapest cover needs.
spec fn is_narrowed(clues: [Clue], narrowed: [Clue], costs: [Cost]) -> Bool {
  (every clue in clues { implies(narrowed, clue) })
    and (clues.has([]) or not narrowed.has([]))
    and every choice: Choice {
      if choice.is_cheapest(clues, costs) { choice.covers(narrowed) }
    }
}

// A suspect that costs more than a whole cover is in no cheapest one.
proof fn cheap_cover_narrows(cheap: Choice, clues: [Clue], narrowed: [Clue], costs: [Cost]) {
  require cheap.covers(clues), every x in cheap.suspects { cost_of(x, costs) == least_cost }
  require narrowed.size == clues.size,
    every at, clue in clues {
      every x: Size {
        narrowed[at].has(x)
          == (clue.has(x) and cost_of(x, costs) <= cheap.suspects.size * least_cost)
      }
    }

  claim is_narrowed(clues, narrowed, costs)

  prove cheap.cost(costs) == cheap.suspects.size * least_cost
}

proof fn narrowing_loses_nothing(groups: [Group], clues: [Clue], narrowed: [Clue], costs: [Cost]) {
  require is_narrowed(clues, narrowed, costs), is_solution(groups, narrowed, costs)
  claim is_solution(groups, clues, costs)
}

spec fn Cheapest.leaves_open(self, clues: [Clue], open: [Clue]) -> Bool {
  (every clue in clues {
    (any x in clue { @in_all.has(x) }) or implies(open, clue)
  })
    and every choice: Choice {
      if choice.covers(clues) and (every x in choice.suspects { @in_any.has(x) }) {
        choice.covers(open)
      }
    }
}

spec fn are_naming_all(groups: [Group], clues: [Clue]) -> Bool {
  every clue in clues {
    every suspect in clue { are_naming(groups, suspect) }
  }
}

spec fn Cheapest.is_as_sure_as(self, groups: [Group], open: [Clue]) -> Bool {
  every choice: Choice {
    if choice.covers(open) and (every x in @in_all { choice.suspects.has(x) }) {
      are_sure_only_of(groups, choice)
    }
  }
}

proof fn lone_suspect_is_certain(clues: [Clue], part: [Clue], suspects: [Size]) {
  require every clue in part { clues.has(clue) }
  require every x: Size { suspects.has(x) == mentions(part, x) }
  claim every choice: Choice {
    if choice.covers(clues) and suspects is [only] { choice.suspects.has(only) }
  }
}

spec fn Cheapest.is_shown_by(self, groups: [Group], open: [Clue]) -> Bool {
  (every suspect in @in_all { are_naming(groups, suspect) })
    and are_naming_all(groups, open)
    and @is_as_sure_as(groups, open)
}

// Each suspect of a cheapest cover has a clue to itself. So it's certain, or else that clue is
// open.
proof fn groups_agree(best: Cheapest, groups: [Group], clues: [Clue], open: [Clue], costs: [Cost]) {
  require best.sums_up(clues, costs), best.leaves_open(clues, open), best.is_shown_by(groups, open)
  claim is_solution(groups, clues, costs)

  prove every choice: Choice {
    if choice.is_cheapest(clues, costs) { agree_with(groups, choice) }
  } by {
    prove choice.covers(open)
    prove every x in choice.suspects { are_naming(groups, x) } by {
      has_no_spare(choice, clues, costs, x)
    }
  }
}

// Whether the groups solve `clues` as far as those that are `done` go.
spec fn agree_on(groups: [Group], clues: [Clue], done: [Clue], costs: [Cost]) -> Bool {
  (clues.has([]) or are_covering(groups, done)) and every choice: Choice {
    if choice.is_cheapest(clues, costs) {
      (every x in choice.suspects { not mentions(done, x) or are_naming(groups, x) })
        and are_sure_only_of(groups, choice)
    }
  }
}

proof fn part_agrees(
  groups: [Group],
  more: [Group],
  clues: [Clue],
  parts: [List<Clue>],
  at: Int,
  costs: [Cost],
) {
  require is_split_into(clues, parts), 0 <= at < parts.size
  require agree_on(groups, clues, joined(parts, 0, at), costs), is_solution(more, parts[at], costs)
  claim agree_on(groups + more, clues, joined(parts, 0, at + 1), costs)

  prove every choice: Choice {
    if choice.is_cheapest(clues, costs) {
      (every x in choice.suspects { not mentions(parts[at], x) or are_naming(more, x) })
        and are_sure_only_of(more, choice)
    }
  } by {
    is_cheapest_in_part(choice, clues, parts, at, costs)
    splits_in_two(choice, parts[at], costs)
  }
}

proof fn parts_agree(
  groups: [Group],
  clues: [Clue],
  kept: [Clue],
  parts: [List<Clue>],
  costs: [Cost],
) {
  require have_same_covers(kept, clues), is_split_into(kept, parts)
  require every clue in kept { clues.has(clue) }, every clue in clues { implies(kept, clue) }
  require agree_on(groups, kept, joined(parts, 0, parts.size), costs)
  claim is_solution(groups, clues, costs)

  has_only_suspects(kept, costs)
  prove every x: Size {
    if mentions(kept, x) { mentions(joined(parts, 0, parts.size), x) }
  }

  prove clues.has([]) or are_covering(groups, kept)
}
