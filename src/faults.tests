import ./worlds { observe, samples_of, spell }

const tags: [Str] = ["", "f", "g", "fg"]

// The suspects for each failure in turn.
fn suspects_in(found: Evidence) -> List<Text> {
  pattern = Pattern(samples_of(tags), found)
  found.failures().map(failure => pattern.suspects(failure).map(spell).join(" "))
}

test "a feature is suspected on both sides, if none of its samples crossed between them" {
  found = observe(2, tags, (w, r, s) => w == 0 and r == 1 and s.contains("f"))
  expect suspects_in(found) == ["a.writer:f b.reader:f", "a.writer:f b.reader:f"]
}

test "if nothing crossed, so is every sample" {
  found = observe(2, tags, (w, r, _) => w == 0 and r == 1)
  expect suspects_in(found)[1] == "a.writer:* b.reader:* a.writer:f b.reader:f"
}

test "if each of its features crossed elsewhere, only the sample itself is" {
  found = observe(2, tags, (w, r, s) => w == 0 and r == 1 and s == "fg")
  expect suspects_in(found) == ["a.writer:[3] b.reader:[3]"]
}

test "no reader is suspected of a writer's crash" {
  found = observe(2, tags, (_, _, _) => false, (w, s) => w == 1 and s.contains("g"))
  expect suspects_in(found) == ["b.writer:g", "b.writer:g"]
}
