import random

const plenty = 1_000_000

test "a suspect that explains more than its rivals is alone in its group" {
  expect solve([[0, 1], [0, 2], [0, 3]], [1, 1, 1, 1], plenty)
    == [Group { suspects: [0], needed: 1 }]
}

test "a tie keeps both suspects, and a lower cost breaks it" {
  expect solve([[0, 1]], [5, 5], plenty) == [Group { suspects: [0, 1], needed: 1 }]
  expect solve([[0, 1]], [6, 5], plenty) == [Group { suspects: [1], needed: 1 }]
}

test "a tie is found even if it takes swapping two suspects at once" {
  expect solve([[0, 2], [0, 3], [1, 2], [1, 3]], [1, 1, 1, 1], plenty)
    == [Group { suspects: [0, 1, 2, 3], needed: 2 }]
}

test "a hundred separate ties don't multiply" {
  clues = List.filled_by(100, at => {
    clue: Clue = [2 * at, 2 * at + 1]
    clue
  })

  expect solve(clues, List.filled(200, Cost(1)), 10 * steps_per_clue)
    == clues.map(suspects => Group { suspects, needed: 1 })
}

test "a search that gives up rules nobody out, and spoils no other part" {
  expect solve([[0, 1], [0, 2], [0, 3], [4]], [1, 1, 1, 1, 1], 2 * steps_per_clue)
    == [Group { suspects: [4], needed: 1 }, Group { suspects: [0, 1, 2, 3], needed: none }]
}

// Tries every set of suspects. A set is a number with a bit for each.
fn cheapest_covers(clues: [Clue], costs: [Cost]) -> List<List<Size>> {
  var best = List<List<Size>>(), best_cost = Int.max_value()
  for bits in 0..(1 << costs.size) {
    var chosen = List<Size>()
    for suspect in 0..costs.size {
      if ((bits >> suspect) & 1) == 1 { chosen.push(suspect) }
    }

    if not clues.all(clue => clue.any(suspect => chosen.has(suspect))) { continue }
    cost = chosen.sum(suspect => costs[suspect])
    if cost < best_cost { best.clear() }
    best_cost = min(cost, best_cost)
    if cost == best_cost { best.push(chosen) }
  }

  best
}

test "the groups sum up just the covers that trying every set finds" (seed: u64) {
  var rng = random.new(seed)
  count = 1 + rng.below(10)
  (base, step) = if rng.below(2) == 0 { (1, 100) } else { (100, 1) }

  // As in a diagnosis, covers that cost the same have the same number of suspects.
  costs = List.filled_by(count, _ => Cost(base + step * rng.below(2)))
  var clues = List<Clue>()
  for _ in 0..rng.below(16) {
    clues.push(
      Set.of(List.filled_by(2 + rng.below(3), _ => Size(rng.below(count)))).keys().sorted()
    )
  }

  covers = cheapest_covers(clues, costs)
  groups = solve(clues, costs, plenty)
  expect groups.flat_map(group => group.suspects).sorted()
    == Set.of(covers.flat_map(chosen => chosen)).keys().sorted()
  for group in groups {
    for chosen in covers {
      expect group.needed == chosen.count(x => group.suspects.has(x))
    }

    is_certain = group.suspects.any(suspect => covers.all(chosen => chosen.has(suspect)))
    expect is_certain == (group.suspects.size == 1)
  }
}

// A change in these counts would change which suites the search gives up on.
test "a search finishes with just this much effort, and gives up with a step less" {
  (seed, steps) = each<(u64, Int)>((1, 34_988), (2, 43_688), (3, 16_812), (4, 40_772), (5, 27_629))
  var rng = random.new(seed)
  clues =
    List.filled_by(40, _ => Set.of(List.filled_by(4, _ => Size(rng.below(24)))).keys().sorted())
  costs = List.filled_by(24, at => Cost(if at < 12 { 1 } else { 25 }))
  expect solve(clues, costs, steps).all(group => group.needed is not none)
  expect solve(clues, costs, steps - 1).any(group => group.needed is none)
}
