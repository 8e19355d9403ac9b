import ./evidence { Evidence }
import ./worlds { observe, spell, suite_of }

// For each finding, the fault that it's known as, or "new".
fn standings(suite: Suite, found: Evidence, effort: Int = 1000) -> List<Text> {
  findings = diagnosis.diagnose(suite.samples, found, effort)
  findings.map(finding => fault_of(suite, finding).map(spell) else "new")
}

// Where b's reader fails on the samples that are `rejected`.
fn of_b(tags: [Str], rejected: [Str], entries: [Str]) -> List<Text> {
  standings(suite_of(3, tags, entries), observe(3, tags, (_, r, s) => r == 1 and rejected.has(s)))
}

type Party = a | b | c
type Letter = f | g | h

// One side of a member, which fails on a feature with one partner, or else with all of them.
data Flaw { party: Party, side: suite.Side, letter: Letter, partner: Party?, is_listed: Bool }

fn Flaw.hits(self, writer: Int, reader: Int, letters: Str) -> Bool {
  (own, other) = if @side is :writer { (writer, reader) } else { (reader, writer) }
  own == Int(@party)
    and letters.contains(@letter.name)
    and (@partner is none or @partner.map(party => Int(party)) == other)
}

test "an entry has to match in member, side and feature" {
  tags: [Str] = ["", "f", "g", "fg"]
  expect of_b(tags, ["f", "fg"], ["b.reader:g", "b.reader:f", "b.reader:f"]) == ["b.reader:f"]
  expect of_b(tags, ["f", "fg"], ["a.reader:f", "b.writer:f", "b.reader:g"]) == ["new"]
  expect of_b(tags, ["f", "g", "fg"], ["b.reader:g"]) == ["new", "b.reader:g"]
}

test "a fault on every sample or on single ones isn't known, though they use a listed feature" {
  expect of_b(["f", "g"], ["f", "g"], ["b.reader:f", "b.reader:g"]) == ["new"]
  expect of_b(["", "f", "fg", "g"], ["fg"], ["b.reader:f", "b.reader:g"]) == ["new"]

  // Here a fault on f ties with one on every sample.
  expect of_b(["f", "fg"], ["f", "fg"], ["b.reader:f"]) == ["new"]
}

test "a tie between one reader's features is known as the first that's listed" {
  expect of_b(["", "fg"], ["fg"], ["b.reader:g"]) == ["b.reader:g"]
  expect of_b(["", "fg"], ["fg"], ["b.reader:g", "b.reader:f"]) == ["b.reader:f"]
}

test "a tie that takes two faults isn't known by an entry for one" {
  pairs: List<Str> = ["fg", "gh", "fh"]
  expect of_b([""] + pairs, pairs, ["b.reader:f"]) == ["new"]
  expect of_b([""] + pairs, pairs, ["b.reader:f", "b.reader:h"]) == ["b.reader:f"]
}

test "a tie between a member's own writer and reader isn't known" {
  found = observe(3, ["", "f"], (w, r, s) => w == 1 and r == 1 and s == "f")
  expect standings(suite_of(3, ["", "f"], ["b.writer:f", "b.reader:f"]), found) == ["new"]
}

test "a tangle that the search gave up on isn't known if it names writers and readers" {
  found = observe(3, ["", "f"], (_, r, s) => r == 1 and s == "f")
  expect standings(suite_of(3, ["", "f"], ["b.reader:f"]), found, effort: 0) == ["b.reader:f"]

  // With a dead reader, giving up can't leave the writers out.
  broken = observe(3, ["", "f"], (_, r, s) => r == 2 or (r == 1 and s == "f"))
  expect standings(suite_of(3, ["", "f"], ["b.reader:f"]), broken, effort: 0) == ["new", "new"]
}

test "whatever the flaws, a finding that blames one fault is known just if that's listed" (
  flaws: [Flaw; 4],
) {
  tags: [Str] = ["", "f", "g", "fg", "gh", "fgh"]
  entries = flaws
    .filter(flaw => flaw.is_listed)
    .map(flaw => "{flaw.party.name}.{flaw.side.name}:{flaw.letter.name}")
  suite = suite_of(3, tags, entries.map(entry => entry[..]))
  found = observe(3, tags, (w, r, s) => flaws.any(flaw => flaw.hits(w, r, s)))
  for finding in diagnosis.diagnose(suite.samples, found) {
    if finding.suspects is [only] {
      expect fault_of(suite, finding) == if entries.has(spell(only)) { only } else { none }
    }
  }
}
