// Finds every cheapest way to explain a list of failures. It knows nothing of writers or readers:
// a *suspect* is a number with a cost, a *clue* lists the suspects that could each explain one
// failure, and a *cover* is a set with a suspect from every clue.
//
// There may be exponentially many cheapest covers, so they're summed up and never listed.
part proofs/cover

import graph
import ./marks { Marks }

// In rising order, and never empty.
pub type Clue = List<Size>

// The cost for a caller to give its likeliest suspects. Where those are a cover by themselves,
// `narrow` rules out the much dearer ones before the search.
pub const least_cost = 1

pub type Cost = Int where it >= least_cost

// Any set of suspects, for claims to speak of. One that's listed twice is paid for twice.
pub spec data Choice { suspects: List<Size> }

pub spec fn cost_of(suspect: Size, costs: [Cost]) -> Int { costs.get(suspect) else 1 }

pub spec fn Choice.cost(self, costs: [Cost]) -> Int { @suspects.sum(x => cost_of(x, costs)) }

pub spec fn Choice.covers(self, clues: [Clue]) -> Bool {
  every clue in clues {
    any suspect in clue { @suspects.has(suspect) }
  }
}

pub spec fn Choice.is_cheapest(self, clues: [Clue], costs: [Cost]) -> Bool {
  @covers(clues) and every other: Choice {
    if other.covers(clues) { other.cost(costs) >= @cost(costs) }
  }
}

// Every cheapest cover has `needed` of these suspects, and each of them is in at least one. So a
// suspect that's alone in its group is in all of them.
//
// That count assumes that covers of one cost are of one size, which the caller's costs ensure.
//
// If the search gave up, `needed` is none, and only `narrow` has ruled out any suspect.
pub data Group { suspects: List<Size>, needed: Int? }

pub spec fn are_naming(groups: [Group], suspect: Size) -> Bool {
  any group in groups { group.suspects.has(suspect) }
}

// Whether the choice has each suspect that's blamed alone.
pub spec fn are_sure_only_of(groups: [Group], choice: Choice) -> Bool {
  every group in groups {
    if group.needed is not none and group.suspects is [only] { choice.suspects.has(only) }
  }
}

// Whether the groups name all of the choice's suspects, and blame no other alone.
pub spec fn agree_with(groups: [Group], choice: Choice) -> Bool {
  (every suspect in choice.suspects { are_naming(groups, suspect) })
    and are_sure_only_of(groups, choice)
}

pub spec fn are_covering(groups: [Group], clues: [Clue]) -> Bool {
  every clue in clues {
    any suspect in clue { are_naming(groups, suspect) }
  }
}

// Whether no cheapest cover is lost, and no clue is left unexplained.
pub spec fn is_solution(groups: [Group], clues: [Clue], costs: [Cost]) -> Bool {
  (every choice: Choice {
    if choice.is_cheapest(clues, costs) { agree_with(groups, choice) }
  }) and (clues.has([]) or are_covering(groups, clues))
}

// Sums up the cheapest covers of some clues.
data Cheapest {
  cost: Int = 0,
  example: List<Size> = [],
  in_any: Set<Size> = Set(),
  in_all: Set<Size> = Set(),
}

spec fn Cheapest.has_example(self, clues: [Clue], costs: [Cost]) -> Bool {
  example = Choice { suspects: @example }
  example.covers(clues) and example.cost(costs) == @cost
}

// Whether the choice costs more, or else is a tie that's been kept.
spec fn Cheapest.allows(self, choice: Choice, costs: [Cost]) -> Bool {
  choice.cost(costs) > @cost
    or (choice.cost(costs) == @cost
      and (every x in choice.suspects { @in_any.has(x) })
      and every x in @in_all { choice.suspects.has(x) })
}

spec fn Cheapest.sums_up(self, clues: [Clue], costs: [Cost]) -> Bool {
  @has_example(clues, costs) and every choice: Choice {
    if choice.covers(clues) { @allows(choice, costs) }
  }
}

spec fn Cheapest.is_join_of(self, a: Cheapest, b: Cheapest) -> Bool {
  @cost == a.cost + b.cost
    and @example == a.example + b.example
    and (every x: Size { @in_any.has(x) == (a.in_any.has(x) or b.in_any.has(x)) })
    and every x: Size { @in_all.has(x) == (a.in_all.has(x) or b.in_all.has(x)) }
}

// A long tie is handed up through every level of the search, so only the smaller set is copied.
fn merge_into(edit suspects: Set<Size>, take more: Set<Size>) {
  claim every x: Size {
    suspects.has(x) == ((old suspects).has(x) or (old more).has(x))
  }

  if more.size > suspects.size { swap(edit suspects, edit more) }
  suspects.add_all(more)
}

// Adds the covers of other clues, which have no suspect in common with these.
fn Cheapest.join(edit self, take other: Cheapest) {
  claim @is_join_of(old self, old other)

  @cost += other.cost
  @example.extend(other.example)
  merge_into(edit @in_any, take other.in_any)
  @in_all.add_all(other.in_all)
}

// Takes the cheaper of two ways to cover the same clues, or both if they tie.
fn cheaper(take a: Cheapest, take b: Cheapest) -> Cheapest {
  claim result.cost == min((old a).cost, (old b).cost)
  claim result.example
    == if (old b).cost < (old a).cost { (old b).example } else { (old a).example }

  // A tie keeps the suspects of both, and is only certain of those that both are certain of.
  claim every x: Size {
    (from_a, from_b) = ((old a).cost == result.cost, (old b).cost == result.cost)
    result.in_any.has(x)
        == ((from_a and (old a).in_any.has(x)) or (from_b and (old b).in_any.has(x)))
      and result.in_all.has(x)
        == ((not from_a or (old a).in_all.has(x)) and (not from_b or (old b).in_all.has(x)))
  }

  if a.cost < b.cost { return a }
  if b.cost < a.cost { return b }
  merge_into(edit a.in_any, take b.in_any)
  Cheapest { ..a, in_all: a.in_all.intersection(b.in_all) }
}

// What four functions note down about each suspect. Each clears its own table when it begins.
// They're only kept between calls because making one takes time for every suspect there is.
data Tables {
  rows: Marks,        // for `essential`: where to find the kept clues that begin with it
  first_clue: Marks,  // for `independent_parts`: a clue that it's linked to
  unspent: Marks,     // for `lower_bound`: what's left of its cost
  counts: Marks,      // for `commonest_suspect`: how many clues have it
}

fn Tables.new(size: Size) -> Tables {
  Tables { rows: Marks(size), first_clue: Marks(size), unspent: Marks(size), counts: Marks(size) }
}

// A step is about one look at one suspect. This is what it takes to handle a clue, and to compare
// two, apart from the steps for their suspects.
const steps_per_clue = 24
const steps_per_comparison = 2

// Whether `longer` has all of the other's suspects. Both are in rising order.
fn includes(longer: [Size], shorter: [Size], edit steps: Int) -> Bool {
  claim if result {
    every suspect in shorter { longer.has(suspect) }
  }

  var at = 0
  has_all = shorter.all(suspect => {
    while at < longer.size and longer[at] < suspect { at += 1 }
    longer.get(at) == suspect
  })

  steps += steps_per_comparison + at
  has_all
}

// The clues that are left, and the steps that it took to compare them.
data Essential { clues: List<Clue>, steps: Int }

// Drops each clue that has all of another's suspects, since whatever covers that one covers it too.
// The shortest come first in the result.
fn essential(take clues: List<Clue>, edit rows: Marks) -> Essential {
  claim every clue in result.clues { (old clues).has(clue) }
  claim every clue in old clues { implies(result.clues, clue) }
  claim have_same_covers(result.clues, old clues)

  clues.sort_by(clue => clue.size)

  // `by_first` has a row for each suspect that a kept clue begins with, and `rows` says which.
  rows.clear()
  var kept = List<Clue>(), by_first = List<List<Int>>(), highest_first = 0, steps = 0
  spec sorted = clues
  for done, clue in take clues {
    invariant every earlier in sorted[..done] { implies(kept, earlier) }

    var is_implied = false
    for from, suspect in clue {
      // A kept clue can only lie within this one from a suspect that it begins with. Suspects rise,
      // so once they're above the highest that any kept clue begins with, none is left to try.
      if suspect > highest_first { break }
      row = rows.get(suspect) else continue
      is_implied = by_first[row].any(at => includes(clue[from..], kept[at], edit steps))
      if is_implied { break }
    }

    if is_implied { continue }
    row = rows.get_or_insert(clue[0], by_first.size)
    highest_first = max(highest_first, clue[0])
    by_first.grow_to(row + 1, [])
    by_first[row].push(kept.size)
    kept.push(clue)
  }

  Essential { clues: kept, steps }
}

// Splits clues into parts that have no suspect in common, and so can be covered separately.
fn independent_parts(take clues: List<Clue>, edit first_clue: Marks) -> List<List<Clue>> {
  claim is_split_into(old clues, result)

  first_clue.clear()
  var links = graph.UnionFind.new()
  for at, clue in clues {
    invariant every i in 0..at {
      is_linked(links, first_clue, clues[i], links.smallest_in_set(i))
    }

    // Most suspects lead straight to the root that this clue has already, and need no union.
    var root = at
    for done, suspect in clue {
      invariant links.smallest_in_set(root) == links.smallest_in_set(at)
      invariant every i in 0..at {
        is_linked(links, first_clue, clues[i], links.smallest_in_set(i))
      }

      invariant is_linked(links, first_clue, clue[..done], links.smallest_in_set(at))

      other = first_clue.get_or_insert(suspect, root)
      if other != root {
        _ = links.union(at, other)
        root = links.find(at)
      }
    }
  }

  spec linked = links
  var parts = Map<Size, List<Clue>>()
  for at, clue in take clues {
    invariant every i: Int { links.smallest_in_set(i) == linked.smallest_in_set(i) }
    invariant every i in 0..at {
      parts.get(linked.smallest_in_set(i)) is some(part) and part.has((old clues)[i])
    }

    invariant every root, part in parts {
      every kept in part {
        (old clues).has(kept) and is_linked(linked, first_clue, kept, root)
      }
    }

    parts.get_or_insert(links.find(at), []).push(clue)
  }

  parts.values()
}

// No cover costs less than this. Each clue in turn is charged all that its suspects can still pay.
fn lower_bound(clues: [Clue], costs: [Cost], edit unspent: Marks) -> Int {
  claim costs_at_least(clues, costs, result)

  unspent.clear()
  var total = 0
  for done, clue in clues {
    invariant has_charged(unspent, costs, clues[..done], total)

    spec earlier = unspent

    // Most clues have a suspect that has paid all it can, and it's soon found.
    if clue.any(x => unspent.get(x) == 0) { continue }
    left: List<Int> = clue.map(x => unspent.get(x) else costs[x])
    charge = left.min() else panic("a clue is never empty")
    for at, suspect in clue {
      invariant is_charged(earlier, unspent, costs, clue[..at], charge)

      unspent.set(suspect, left[at] - charge)
    }

    total += charge
    prove every choice: Choice {
      if choice.covers(clues[..done + 1]) {
        choice.cost(costs) >= total + choice.suspects.sum(x => can_pay(unspent, costs, x))
      }
    } by {
      someone_pays(earlier, unspent, costs, clue, charge, choice.suspects)
      prove choice.covers(clues[..done])
    }
  }

  total
}

// Of those that tie, it's the one that comes first.
fn commonest_suspect(clues: [Clue], edit counts: Marks) -> Size {
  counts.clear()
  var most = 0
  for clue in clues {
    for suspect in clue {
      count = (counts.get(suspect) else 0) + 1
      counts.set(suspect, count)
      most = max(most, count)
    }
  }

  for clue in clues {
    if clue.first_where(suspect => counts.get(suspect) == most) is some(suspect) { return suspect }
  }

  panic("a part is never empty")
}

// A branch-and-bound search through one tangle, which gives up when it has no steps left.
type Search { costs: [Cost], steps_left: Int }

data OutOfEffort {}

fn Search.spend(edit self, steps: Int) {
  @steps_left -= steps
  if @steps_left < 0 { fail OutOfEffort {} }
}

spec fn is_answer(answer: Cheapest?, clues: [Clue], costs: [Cost], limit: Int) -> Bool {
  match answer {
    some(best) => best.cost <= limit and best.sums_up(clues, costs)
    none => costs_at_least(clues, costs, limit + 1)
  }
}

// Returns none if every cover costs more than `limit`. One that costs just that is kept, since it
// may tie with the best so far.
fn Search.cover(edit self, take clues: List<Clue>, limit: Int, edit tables: Tables) -> Cheapest? {
  claim @costs == old @costs
  claim if succeeds { is_answer(result, old clues, @costs, limit) }

  @spend(clues.sum(clue => steps_per_clue + clue.size))

  // Many branches end here, without the work of being split up.
  if lower_bound(clues, @costs, edit tables.unspent) > limit { return none }
  parts = independent_parts(clues, edit tables.first_clue)
  bounds = parts.map(part => lower_bound(part, @costs, edit tables.unspent))
  var slack = limit - bounds.sum(), whole = Cheapest {}
  proof nothing_sums_up(whole, @costs)
  proof rest_costs_its_bounds(old clues, parts, bounds, @costs, 0, 0)
  if slack < 0 { return none }
  for at, part in parts {
    // The parts so far are solved, and the slack is what the rest may cost above their bounds.
    invariant @costs == old @costs and whole.sums_up(joined(parts, 0, at), @costs)
    invariant slack >= 0 and slack == limit - whole.cost - bounds[at..].sum()

    proof ranges_are_apart(old clues, parts, 0, at, at + 1)
    prove if costs_at_least(part, @costs, bounds[at] + slack + 1) {
      costs_at_least(old clues, @costs, limit + 1)
    } by {
      bounds_add_up(joined(parts, 0, at), part, @costs, whole.cost, bounds[at] + slack + 1)
      rest_costs_its_bounds(
        old clues,
        parts,
        bounds,
        @costs,
        at + 1,
        whole.cost + bounds[at] + slack + 1,
      )
    }

    best = try @cover_part(part, bounds[at] + slack, edit tables)
    slack -= best.cost - bounds[at]
    spec (earlier, solved) = (whole, best)
    whole.join(best)
    proof summaries_join(whole, earlier, solved, joined(parts, 0, at), part, @costs)
  }

  proof parts_have_same_covers(old clues, parts)
  whole
}

// Tries the covers that have one suspect, and then those that don't.
fn Search.cover_part(edit self, clues: [Clue], limit: Int, edit tables: Tables) -> Cheapest? {
  claim @costs == old @costs
  claim if succeeds { is_answer(result, clues, @costs, limit) }

  pivot = commonest_suspect(clues, edit tables.counts)
  having = @cover_with(pivot, clues, limit, edit tables)
  if clues.any(clue => clue == [pivot]) {
    prove have_same_covers(clues, clues + [[pivot]])
    return having
  }

  Essential { clues: others, steps } = essential(without(pivot, clues), edit tables.rows)
  @spend(steps)
  prove is_either(clues, clues + [[pivot]], others)
  lacking = @cover(others, having?.cost else limit, edit tables) else return having
  cheaper(having else return lacking, lacking)
}

// Only tries the covers that have `pivot`, as if it were a clue by itself.
fn Search.cover_with(
  edit self,
  pivot: Size,
  clues: [Clue],
  limit: Int,
  edit tables: Tables,
) -> Cheapest? {
  claim @costs == old @costs
  claim if succeeds { is_answer(result, clues + [[pivot]], @costs, limit) }

  alone = Cheapest {
    cost: @costs[pivot],
    example: [pivot],
    in_any: Set.of([pivot]),
    in_all: Set.of([pivot]),
  }

  proof pivot_adds_its_cost(clues, pivot, @costs, limit + 1)
  var best = try @cover(clues.filter(clue => not clue.has(pivot)), limit - alone.cost, edit tables)
  spec (rest, lone) = (best, alone)
  best.join(alone)
  proof pivot_joins(best, rest, lone, clues, pivot, @costs)
  best
}

fn without(pivot: Size, clues: [Clue]) -> List<Clue> {
  claim is_either(clues, clues + [[pivot]], result)

  var rest = copy clues
  for edit clue in rest {
    if clue.find(pivot) is some(at) { _ = clue.remove(at) }
  }

  rest
}

fn suspects_of(clues: [Clue]) -> List<Size> {
  claim every suspect: Size { result.has(suspect) == mentions(clues, suspect) }

  Set.of(clues.flat_map(clue => clue)).keys().sorted()
}

// The clues that no certain suspect covers, with only the suspects that are still in question.
fn Cheapest.open_clues(self, clues: [Clue], edit rows: Marks) -> List<Clue> {
  claim @leaves_open(clues, result)

  open = clues
    .filter(clue => not clue.any(suspect => @in_all.has(suspect)))
    .map(clue => clue.filter(suspect => @in_any.has(suspect)))
  prove every clue in clues {
    (any x in clue { @in_all.has(x) }) or implies(open, clue)
  } by {
    prove (any x in clue { @in_all.has(x) })
      or open.has(clue.filter(suspect => @in_any.has(suspect)))
  }

  essential(open, edit rows).clues
}

// Suspects that all cheapest covers have stand alone. The rest are grouped by the clues left over.
fn Cheapest.groups(self, open: [Clue], edit first_clue: Marks) -> List<Group> {
  claim @is_shown_by(result, open)

  var found = @in_all.keys().sorted().map(suspect => Group { suspects: [suspect], needed: 1 })
  parts = independent_parts(open, edit first_clue)
  for at, part in parts {
    invariant every i in 0..at { are_naming_all(found, parts[i]) }
    invariant @is_as_sure_as(found, open)

    suspects = suspects_of(part)
    proof lone_suspect_is_certain(open, part, suspects)
    found.push(Group { suspects, needed: @example.count(suspect => suspects.has(suspect)) })
  }

  found
}

// If the suspects with the least cost are a cover, this drops each suspect that costs more than all
// of those together, since no cheapest cover can have it. That holds even if the search gives up.
fn narrow(clues: [Clue], costs: [Cost]) -> List<Clue> {
  claim is_narrowed(clues, result, costs)

  if not clues.all(clue => clue.any(suspect => costs[suspect] == least_cost)) { return clues }
  cheap = suspects_of(clues).filter(suspect => costs[suspect] == least_cost)
  narrowed = clues.map(clue => clue.filter(suspect => costs[suspect] <= cheap.size * least_cost))
  proof cheap_cover_narrows(Choice { suspects: cheap }, clues, narrowed, costs)
  narrowed
}

// Only the search itself counts against `effort`, and not the work before or after it.
fn solve_part(
  part: [Clue],
  costs: [Cost],
  limit: Int,
  effort: Int,
  edit tables: Tables,
) -> List<Group> {
  claim is_solution(result, part, costs)

  shortest = essential(part, edit tables.rows).clues
  var search = Search { costs, steps_left: effort }
  found = search.cover(shortest, limit, edit tables) catch OutOfEffort {} {
    everyone = Group { suspects: suspects_of(part), needed: none }
    proof giving_up_agrees(everyone, part, costs)
    return [everyone]
  }

  best = found else panic("all the suspects together are a cover")
  open = best.open_clues(part, edit tables.rows)
  groups = best.groups(open, edit tables.first_clue)
  proof groups_agree(best, groups, part, open, costs)
  groups
}

// The problem is NP-hard, so each independent part of it only gets `effort` steps.
pub fn solve(take clues: List<Clue>, costs: [Cost], effort: Int) -> List<Group> {
  claim is_solution(result, old clues, costs)

  var groups = List<Group>(), tables = Tables(costs.size)
  cost_of_all = costs.sum()
  shortest = essential(clues, edit tables.rows).clues
  spec kept = shortest
  parts = independent_parts(shortest, edit tables.first_clue)
  for at, part in parts {
    // The groups so far leave room for every cheapest cover of the whole.
    invariant agree_on(groups, kept, joined(parts, 0, at), costs)

    narrowed = narrow(part, costs)
    more = solve_part(narrowed, costs, cost_of_all, effort, edit tables)
    proof narrowing_loses_nothing(more, part, narrowed, costs)
    proof part_agrees(groups, more, kept, parts, at, costs)
    groups.append(more)
  }

  proof parts_agree(groups, old clues, kept, parts, costs)
  groups
}
