import random
import ./worlds { observe, samples_of, spell }

const tags: [Str] = ["", "f", "g", "h", "fg", "gh", "fgh"]
const a = 0
const b = 1
const c = 2
const d = 3

fn summary(findings: [Finding]) -> List<Text> {
  findings.map(finding => {
    names = finding.suspects.map(spell).join(" ")
    needed = finding.needed else return "some of {names}"
    if finding.suspects.size == 1 { names } else { "{needed} of {names}" }
  })
}

fn among_four(breaks: fn(Int, Int, Str) -> Bool) -> List<Text> {
  summary(diagnose(samples_of(tags), observe(4, tags, breaks)))
}

test "no failures, no findings" { expect among_four((_, _, _) => false).is_empty() }

test "a row is a writer's fault, and a column a reader's" {
  expect among_four((w, r, s) => (w == a and s.contains("f")) or (r == c and s.contains("g")))
    == ["c.reader:g", "a.writer:f"]
}

test "a reader that reads nothing is one fault, and hides no other" {
  expect among_four((w, r, s) => r == b or (w == a and s.contains("f")))
    == ["b.reader:*", "a.writer:f"]
}

test "a writer is still found if one reader is lenient" {
  expect among_four((w, r, s) => w == a and r != d and s.contains("f")) == ["a.writer:f"]
}

test "a member with a dialect of its own has to fix both sides" {
  expect among_four((w, r, s) => (w == a) != (r == a) and s.contains("f"))
    == ["a.writer:f", "a.reader:f"]
}

test "if one pair fails, both sides are named" {
  expect among_four((w, r, s) => w == a and r == b and s.contains("f"))
    == ["1 of a.writer:f b.reader:f"]
}

test "an unrelated fault doesn't tip a tie" {
  found = among_four((w, r, s) => {
    (w == a and r == b and s.contains("f")) or w == c or (r == b and s.contains("h"))
  })

  expect found == ["c.writer:*", "b.reader:h", "1 of a.writer:f b.reader:f"]
}

// How a writer or a reader that's in no tie behaves.
type Health = sound | garbles | crashes

// This knows nothing of how faults are scored.
test "whichever other writers and readers are dead, a tie between two that work is kept" (
  writers: [Health; 3],
  readers: [Health; 3],
) {
  count = each(2, 3)
  (writer, reader) = (each(0..count), each(0..count))
  letters = each("f", "fg")
  found = observe(
    count,
    tags,
    (w, r, s) => {
      (w == writer and r == reader and s.contains(letters))
        or (w != writer and writers[w] is not :sound)
        or (r != reader and readers[r] is not :sound)
    },
    (w, _) => w != writer and writers[w] is :crashes,
  )

  // No one feature accounts for a failure that takes two.
  trigger: faults.Trigger = if letters == "f" { :feature("f") } else { :samples([4, 6]) }
  rivals: List<Fault> = [
    Fault { member: writer, side: :writer, trigger },
    Fault { member: reader, side: :reader, trigger },
  ]
  expect diagnose(samples_of(tags), found).any(finding => finding.suspects == rivals)
}

test "a dead reader doesn't keep a feature from explaining a writer's crashes" {
  found = observe(2, tags, (_, r, _) => r == b, (w, s) => w == a and s.contains("f"))
  expect summary(diagnose(samples_of(tags), found)) == ["b.reader:*", "a.writer:f"]
}

// README.md gives these as the limits of the rule for broken partners.
test "a side that's left with no partner, or a reader that's only nearly dead, still settles a tie" {
  stranded = observe(2, tags, (w, r, _) => r == a or w == a)
  expect summary(diagnose(samples_of(tags), stranded)).sorted() == ["a.reader:*", "a.writer:*"]

  nearly = observe(2, ["", "f"], (w, r, s) => s == "f" and (r == a or w == a))
  expect summary(diagnose(samples_of(["", "f"]), nearly)) == ["a.writer:f", "a.reader:f"]
}

test "while any side is broken, what the working ones cope with doesn't rank their faults" {
  // Only a supports f. The other writers crash on it, and the other readers reject it, or are dead.
  found = observe(
    4,
    tags,
    (_, r, s) => r == d or (r != a and s.contains("f")),
    (w, s) => w != a and s.contains("f"),
  )

  expect summary(diagnose(samples_of(tags), found)).sorted()
    == ["a.writer:f", "b.writer:f", "c.writer:f", "d.reader:*", "d.writer:f"]
}

test "two writers against two readers is a tie" {
  expect among_four((w, r, s) => w <= b and r >= c and s.contains("f"))
    == ["2 of a.writer:f b.writer:f c.reader:f d.reader:f"]
}

test "a fault that nobody copes with beats one that somebody does" {
  found = observe(2, tags, (w, r, s) => (w == a or r == a) and s.contains("f"))
  expect summary(diagnose(samples_of(tags), found)) == ["a.writer:f", "a.reader:f"]
}

test "the one member that supports a feature isn't blamed for the many that don't" {
  found =
    observe(3, tags, (_, r, s) => r != a and s.contains("f"), (w, s) => w != a and s.contains("f"))
  expect summary(diagnose(samples_of(tags), found))
    == ["b.writer:f", "c.writer:f", "b.reader:f", "c.reader:f"]
}

test "features that always come together are both named" {
  found = observe(3, ["", "fg"], (w, _, s) => w == a and s.contains("f"))
  expect summary(diagnose(samples_of(["", "fg"]), found)) == ["1 of a.writer:f a.writer:g"]
}

test "samples that no one feature accounts for are reported together, and keep their ties" {
  found = among_four((w, r, s) => r == b and (s.contains("fg") or (w == a and s == "h")))
  expect found == ["b.reader:[4, 6]", "1 of a.writer:[3] b.reader:[3]"]
}

test "the example is the simplest failure that no other finding explains" {
  mixed: [Str] = ["fgh", "fh", "f", "g", "h"]
  found = observe(3, mixed, (w, r, s) => (w == b and s.contains("f")) or r == a)
  findings = diagnose(samples_of(mixed), found)
  expect summary(findings) == ["a.reader:*", "b.writer:f"]
  expect findings[1].example == Failure { sample: 2, writer: b, reader: b, how: "broke" }
}

test "a search that gives up names every suspect, unless those that nobody copes with are enough" {
  found = observe(2, ["", "f"], (w, _, s) => w == a and s == "f")
  expect summary(diagnose(samples_of(["", "f"]), found, effort: 0)) == ["some of a.writer:f"]

  // Here the others cope with every fault that could explain b -> c.
  wider = observe(3, ["", "f"], (w, r, s) => (w == a or (w == b and r == c)) and s == "f")
  expect summary(diagnose(samples_of(["", "f"]), wider, effort: 0))
    == ["some of a.writer:f b.writer:f a.reader:f b.reader:f c.reader:f"]
}

// Breaks some rows, columns and single pairs, each on one feature or on one sample.
data Defect { writer: Int?, reader: Int?, letters: Text, is_exact: Bool }

fn Defect.hits(self, writer: Int, reader: Int, letters: Str) -> Bool {
  (@writer else writer) == writer
    and (@reader else reader) == reader
    and if @is_exact { letters == @letters } else { letters.contains(@letters) }
}

fn random_defects(edit rng: random.Rng, member_count: Int) -> List<Defect> {
  List.filled_by(rng.below(7), _ => Defect {
    writer: if rng.below(3) == 0 { none } else { rng.below(member_count) },
    reader: if rng.below(3) == 0 { none } else { rng.below(member_count) },
    letters: tags[rng.below(tags.size)],
    is_exact: rng.below(4) == 0,
  })
}

// Some of its defects break pairs, and others make writers crash.
fn random_world(seed: u64, max_members: Int) -> Evidence {
  var rng = random.new(seed)
  count = 1 + rng.below(max_members)
  (breaks, crashes) = (random_defects(edit rng, count), random_defects(edit rng, count))
  observe(
    count,
    tags,
    (w, r, s) => breaks.any(defect => defect.hits(w, r, s)),
    (w, s) => crashes.any(defect => defect.writer is not none and defect.hits(w, 0, s)),
  )
}

fn has_part(fault: Fault, failure: Failure) -> Bool {
  member = if fault.side is :writer { failure.writer } else { failure.reader else return false }
  member == fault.member and match fault.trigger {
    :every_sample => true
    :feature(name) => tags[failure.sample].contains(name)
    :samples(numbers) => numbers.has(failure.sample)
    :sometimes => false
  }
}

test "every failure is in a finding, and every suspect had a part in one" (seed: u64, hurry: Bool) {
  found = random_world(seed, 5)
  findings = diagnose(samples_of(tags), found, if hurry { 150 } else { default_effort })
  for failure in found.failures() {
    expect findings.any(finding => finding.failures.has(failure))
  }

  for finding in findings {
    expect finding.failures.has(finding.example)
    for failure in finding.failures {
      expect found.failures().has(failure)
      expect finding.suspects.any(fault => has_part(fault, failure))
    }

    for fault in finding.suspects {
      expect finding.failures.any(failure => has_part(fault, failure))
    }
  }
}

// Each suspect, and whether it's blamed alone.
fn verdicts(findings: [Finding], is_mirrored: Bool) -> Set<(Text, Bool)> {
  Set.of(findings.flat_map(finding => finding.suspects.map(fault => {
    side: suite.Side = if (fault.side is :writer) == is_mirrored { :reader } else { :writer }
    (spell(Fault { ..fault, side }), finding.suspects.size == 1)
  })))
}

// This knows nothing of how faults are scored. If ties favored a side, the mirror would show it.
test "swapping the roles of writers and readers swaps the blame" (seed: u64) {
  var rng = random.new(seed)
  count = 1 + rng.below(5)
  defects = random_defects(edit rng, count)
  found = observe(count, tags, (w, r, s) => defects.any(defect => defect.hits(w, r, s)))
  mirrored = observe(count, tags, (w, r, s) => defects.any(defect => defect.hits(r, w, s)))
  expect verdicts(diagnose(samples_of(tags), found), false)
    == verdicts(diagnose(samples_of(tags), mirrored), true)
}

// Samples with up to four of 26 features each.
fn random_tags(edit rng: random.Rng, count: Int) -> List<Text> {
  List.filled_by(count, _ => {
    Set.of(List.filled_by(rng.below(5), _ => any_feature(edit rng))).keys().join("")
  })
}

fn any_feature(edit rng: random.Rng) -> Text { "{Char(u8('a' + rng.below(26)))}" }

test "sixty faults among twenty members are found, and so are the ties between them" {
  set_time_limit(120s)
  var rng = random.new(each(1, 2, 3))
  has_dead_member = each(false, true)
  owned_tags = random_tags(edit rng, 300)
  many_tags = owned_tags.map(features => features[..])

  var defects = List<Defect>(), planted = Set<Text>()
  for at in 0..60 {
    (member, feature) = (Size(at % 20), any_feature(edit rng))
    side: suite.Side = if rng.below(2) == 0 { :writer } else { :reader }
    (writer, reader): (Int?, Int?) = if side is :writer { (member, none) } else { (none, member) }
    defects.push(Defect { writer, reader, letters: feature, is_exact: false })
    planted.add(spell(Fault { member, side, trigger: :feature(feature) }))
  }

  for at in 0..10 {
    feature = any_feature(edit rng)
    defects.push(Defect { writer: at, reader: at + 10, letters: feature, is_exact: false })
    writer = spell(Fault { member: at, side: :writer, trigger: :feature(feature) })
    reader = spell(Fault { member: at + 10, side: :reader, trigger: :feature(feature) })
    if not planted.has(writer) and not planted.has(reader) { planted.add("1 of {writer} {reader}") }
  }

  // A member whose reader is dead makes all the others' faults cost the same.
  if has_dead_member {
    defects.push(Defect { writer: none, reader: 20, letters: "", is_exact: false })
    planted.add("u.reader:*")
  }

  count = if has_dead_member { 21 } else { 20 }
  found = observe(count, many_tags, (w, r, s) => defects.any(defect => defect.hits(w, r, s)))
  expect summary(diagnose(samples_of(many_tags), found)).sorted() == planted.keys().sorted()
}

// One sample with no features, and `count` that have `each_has` out of `feature_count`.
fn dense_tags(count: Int, each_has: Int, feature_count: Size) -> List<Text> {
  var rng = random.new(1), dense: List<Text> = [""]
  var features = List.filled_by(feature_count, at => "{Char.of(u32(0x100 + at)) else panic("no")}")
  for _ in 0..count {
    rng.shuffle(edit features)
    dense.push(features[..each_has].join(""))
  }

  dense
}

// How many faults of each command are named by the findings that give up.
fn tangled_counts(findings: [Finding]) -> List<(Text, Int)> {
  var counts = Map<Text, Int>()
  for finding in findings.filter(finding => finding.needed is none) {
    for fault in finding.suspects { counts.increment(spell(fault).cut(':').0) }
  }

  counts.map((command, count) => (copy command, count))
}

test "giving up on the dense suite only names the one reader that fails" {
  dense = dense_tags(59, 100, 300)
  letters = dense.map(features => features[..])
  found = observe(3, letters, (_, r, s) => r == a and s != "")
  expect tangled_counts(diagnose(samples_of(letters), found, effort: 0)) == [("a.reader", 300)]

  // A dead reader might have coped with anything, so nobody can be left out.
  broken = observe(3, letters, (_, r, s) => r == c or (r == a and s != ""))
  expect tangled_counts(diagnose(samples_of(letters), broken, effort: 0)).sorted()
    == [("a.reader", 300), ("a.writer", 300), ("b.writer", 300), ("c.reader", 1), ("c.writer", 300)]
}

fn spell_all(suspects: [Fault]) -> List<Text> { Set.of(suspects.map(spell)).keys().sorted() }

fn one_by_one(fault: Fault) -> List<Fault> {
  :samples(numbers) = fault.trigger else return [fault]
  numbers.map(sample => Fault { ..fault, trigger: :samples([sample]) })
}

// Each tangle has the suspects of each of its failures. A failure is left out if it has all of
// another's suspects and more, and the rest hang together by the suspects that they share.
fn tangles(pattern: Pattern, found: Evidence) -> List<List<Set<Fault>>> {
  clues = found.failures().map(failure => Set.of(pattern.suspects(failure)))
  var tangled = List<List<Set<Fault>>>()
  for clue in clues {
    if clues.any(other => other.size < clue.size and clue.has_all(other)) { continue }
    linked = tangled.filter(tangle => tangle.any(other => other.has_any(clue)))
    tangled.retain(tangle => not linked.has(tangle))
    tangled.push(linked.flat_map(tangle => tangle) + [clue])
  }

  tangled
}

test "giving up names just the faults that nobody copes with if they're enough, and else all" (
  seed: u64,
) {
  found = random_world(seed, 4)
  pattern = Pattern(samples_of(tags), found)
  expected = tangles(pattern, found).map(tangle => {
    everyone = tangle.flat_map(clue => clue.keys())
    plain = everyone.filter(fault => not pattern.counts_as_coped_with(fault))
    are_enough = tangle.all(clue => clue.any(fault => plain.has(fault)))
    spell_all(if are_enough { plain } else { everyone })
  })

  // Findings on single samples may have been merged, so those are taken apart again.
  findings = diagnose(samples_of(tags), found, effort: 0)
  named = findings.flat_map(finding => finding.suspects.flat_map(one_by_one))
  expect spell_all(named) == expected.flat_map(names => names).sorted()

  // And nobody is left out whom a whole search would name.
  for finding in diagnose(samples_of(tags), found) {
    expect finding.suspects.flat_map(one_by_one).all(fault => named.has(fault))
  }
}
