// Why the search loses no cheapest cover.
part of cover

spec fn mentions(clues: [Clue], suspect: Size) -> Bool {
  any clue in clues { clue.has(suspect) }
}

spec fn are_apart(a: [Clue], b: [Clue]) -> Bool {
  every suspect: Size { not (mentions(a, suspect) and mentions(b, suspect)) }
}

spec fn have_same_covers(a: [Clue], b: [Clue]) -> Bool {
  every choice: Choice { choice.covers(a) == choice.covers(b) }
}

spec fn costs_at_least(clues: [Clue], costs: [Cost], least: Int) -> Bool {
  every choice: Choice {
    if choice.covers(clues) { choice.cost(costs) >= least }
  }
}

// Whether one of `clues` has no suspect that `clue` lacks.
spec fn implies(clues: [Clue], clue: Clue) -> Bool {
  any shorter in clues {
    every suspect in shorter { clue.has(suspect) }
  }
}

spec fn is_split_into(clues: [Clue], parts: [List<Clue>]) -> Bool {
  (every clue in clues {
    any part in parts { part.has(clue) }
  })
    and (every part in parts {
      every clue in part { clues.has(clue) }
    })
    and every i in 0..parts.size {
      every j in 0..parts.size { i == j or are_apart(parts[i], parts[j]) }
    }
}

// Whether the first clue of each of these suspects is in the set that has this root.
spec fn is_linked(
  links: graph.UnionFind,
  first_clue: Map<Size, Size>,
  suspects: [Size],
  root: Int,
) -> Bool {
  every suspect in suspects {
    first_clue.get(suspect) is some(first) and links.smallest_in_set(first) == root
  }
}

spec fn can_pay(unspent: Map<Size, Int>, costs: [Cost], suspect: Size) -> Int {
  unspent.get(suspect) else cost_of(suspect, costs)
}

// Whether every cover has paid `total`, on top of what its suspects can still pay.
spec fn has_charged(unspent: Map<Size, Int>, costs: [Cost], clues: [Clue], total: Int) -> Bool {
  (every suspect: Size { can_pay(unspent, costs, suspect) >= 0 }) and every choice: Choice {
    if choice.covers(clues) {
      choice.cost(costs) >= total + choice.suspects.sum(x => can_pay(unspent, costs, x))
    }
  }
}

spec fn is_charged(
  earlier: Map<Size, Int>,
  later: Map<Size, Int>,
  costs: [Cost],
  clue: [Size],
  charge: Int,
) -> Bool {
  every x: Size {
    can_pay(later, costs, x) == can_pay(earlier, costs, x) - if clue.has(x) { charge } else { 0 }
  }
}

proof fn someone_pays(
  earlier: Map<Size, Int>,
  later: Map<Size, Int>,
  costs: [Cost],
  clue: [Size],
  charge: Int,
  chosen: [Size],
) {
  require charge >= 0, is_charged(earlier, later, costs, clue, charge)
  claim chosen.sum(x => can_pay(later, costs, x))
    <= chosen.sum(x => can_pay(earlier, costs, x))
      - if chosen.any(x => clue.has(x)) { charge } else { 0 }
}
