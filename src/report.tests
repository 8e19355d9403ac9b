import ./worlds { observe, suite_of }

// The report on members a, b and so on, whose samples are named for their features.
fn report_on(
  member_count: Int,
  tags: [Str],
  breaks: fn(Int, Int, Str) -> Bool,
  effort: Int,
) -> Text {
  suite = suite_of(member_count, tags)
  found = observe(member_count, tags, breaks)
  findings = diagnosis.diagnose(suite.samples, found, effort)
  text(suite, found, findings, Folders { suite: "my suite", out: "out/" })
}

test "a tie of several faults names all of them, and a folder's name is quoted" {
  expect report_on(2, ["", "f"], (_, _, s) => s == "f", 1000).ends_with("""
    Finding 1. 2 of these are at fault, and the evidence fits each equally well:
        - a's writer, on samples that use f
        - b's writer, on samples that use f
        - a's reader, on samples that use f
        - b's reader, on samples that use f
      Explains 4 failures: a, b -> a, b
      Example: f from a: a's reader broke
      To reproduce: crosscheck replay 'my suite' out/finding-1

    """)
}

test "a tie on samples that no feature accounts for names both sides, after they're merged" {
  tags: [Str] = ["f", "g", "h", "fg", "gh"]
  report = report_on(2, tags, (w, r, s) => w == 0 and r == 1 and s.size == 2, 1000)
  expect report.contains("""
    Finding 1. One of these is at fault, and the evidence fits each equally well:
        - a's writer, on fg, gh (no one feature accounts for it)
        - b's reader, on fg, gh (no one feature accounts for it)
      Explains 2 failures: a -> b
    """)
}

test "a search that gave up says so" {
  expect report_on(1, ["", "f"], (_, _, s) => s == "f", 0).contains("""
    too tangled to search through. Any of these may be at fault:
        - a's writer, on samples that use f
        - a's reader, on samples that use f
    """)
}

test "a fault that takes two features is reported with what its samples share" {
  tags: [Str] = ["fhi", "ghi", "fg", "fgh", "fgi", "fghi"]
  expect report_on(2, tags, (w, _, s) => w == 0 and s.contains("fg"), 1000).contains(
    "a's writer, on fg, fgh, fgi and 1 more (no one feature accounts for it; f with g is a lead)"
  )
}

test "a shrunk sample is shown without its last newline, up to 200 bytes, and in ASCII" {
  expect show_sample("é\\\n\n") == `\xc3\xa9\\x0a` and show_sample("") == ""
  full = "x".repeat(200)
  expect show_sample("{full}\n") == full and show_sample("{full}y\n") == "{full}..."
  expect show_sample("{full[1..]}é") == full[1..] + `\xc3...`
}
