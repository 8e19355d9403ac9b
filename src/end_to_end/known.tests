// Tests of suites that list known faults.
import io
import json
import server/scenarios { CommandResult, read_file, run_command, write_file }
import ./flaws { Flaws }
import ./machine { with_members }

// Adds `known` to a member of the suite. Each entry is a side and a feature.
fn list_known(name: Str, entries: [(Str, Str)]) {
  known = entries.map(((side, feature)) => {
    json.object().put("side", side).put("feature", feature).finish()
  })

  named = "\"name\":\"{name}\""
  listing = read_file("suite/suite.json") else panic("there's no suite")
  expect listing.contains(named)
  write_file("suite/suite.json", listing.replace(named, "{named},\"known\":[{known.join(",")}]"))
}

// Every file that a run saved but its report, by name.
fn saved_files() -> List<(Text, Text?)> {
  var names: List<Text> = ["failures.txt"]
  for folder in io.list_names("out").filter(name => name.starts_with("finding-")) {
    for file in ["example.json", "sample", "written"] { names.push("{folder}/{file}") }
  }

  names.map(name => (name, read_file("out/{name}")))
}

// Which of a member's faults are listed.
data Listed { writer_kits: Bool, writer_units: Bool, reader_kits: Bool, reader_units: Bool }

fn Listed.entries(self) -> List<(Str, Str)> {
  var entries = List<(Str, Str)>()
  if @writer_kits { entries.push(("writer", "kits")) }
  if @writer_units { entries.push(("writer", "units")) }
  if @reader_kits { entries.push(("reader", "kits")) }
  if @reader_units { entries.push(("reader", "units")) }
  entries
}

// A model of what `known` does to one paragraph of a report. No two features come only together in
// these suites, so each tie has both a writer and a reader.
fn shortened(paragraph: Str, listed_faults: [Text]) -> Text {
  [heading, explains, ..] = paragraph.lines() else return paragraph
  (number, some(fault)) = heading.cut_text("Most likely at fault: ") else return paragraph
  if not listed_faults.has(fault) { return paragraph }
  "{number}Already known: {fault} ({explains.trim_prefix("  Explains ").cut(':').0})"
}

test "a known finding takes one line, and only one that isn't known makes run exit with 1"
    with scenarios {
  with_members([("acme", "crash:inch", "copy"), ("bolt", "copy", "garble:kit")], () => {
    list_known("bolt", [("reader", "kits")])
    result = run_command("run suite -o out")
    expect result.exit_code == 1 and result.stdout.ends_with("""
      4/4   2/4

      Finding 1. Already known: bolt's reader, on samples that use kits (3 failures)

      Finding 2. Most likely at fault: acme's writer, on samples that use units
        Explains 2 failures: acme (while writing)
        Example: inch: acme's writer exited with 139
        To reproduce: crosscheck replay suite out/finding-2

      """)

    list_known("acme", [("writer", "units")])
    again = run_command("run suite -o again")
    expect again.exit_code == 0 and again.stdout.ends_with("""
      4/4   2/4

      Finding 1. Already known: bolt's reader, on samples that use kits (3 failures)

      Finding 2. Already known: acme's writer, on samples that use units (2 failures)

      """)

    expect read_file("again/report.txt") == again.stdout
  })
}

test "a tie between a writer and a reader names both, whichever of them are listed" with scenarios {
  with_members([("acme", "mark:inch", "copy"), ("bolt", "copy", "reject-marks")], () => {
    if each(false, true) { list_known("acme", [("writer", "units")]) }
    if each(false, true) { list_known("bolt", [("reader", "units")]) }
    result = run_command("run suite -o out")
    expect result.exit_code == 1 and result.stdout.ends_with("""
      Finding 1. One of these is at fault, and the evidence fits each equally well:
          - acme's writer, on samples that use units
          - bolt's reader, on samples that use units
        Explains 2 failures: acme -> bolt
        Example: inch from acme: bolt's reader exited with 1
        To reproduce: crosscheck replay suite out/finding-1

      """)
  })
}

test "whatever is listed, the same is run and saved, and only known findings are shortened" (
  all_flaws: [Flaws; 2],
  all_listed: [Listed; 2],
) with scenarios {
  set_time_limit(120s)
  members = [all_flaws[0].member("a"), all_flaws[1].member("b")].map(
    ((name, writer, reader)) => (name, "record {writer}", "record {reader}")
  )
  with_members(members.map(member => (member.0[..], member.1[..], member.2[..])), () => {
    unlisted = run_command("run suite -o out -j 1")
    (files, offered) = (saved_files(), read_file("/offered"))
    io.remove_tree("out")
    write_file("/offered", "")

    var listed_faults = List<Text>()
    for at, (name, _, _) in members {
      list_known(name, all_listed[at].entries())
      for (side, feature) in all_listed[at].entries() {
        listed_faults.push("{name}'s {side}, on samples that use {feature}")
      }
    }

    result = run_command("run suite -o out -j 1")
    expect saved_files() == files and read_file("/offered") == offered

    paragraphs = unlisted.stdout.trim_end().split_text("\n\n")
    report = paragraphs.map(paragraph => shortened(paragraph, listed_faults)).join("\n\n")
    exit_code = if report.contains("To reproduce") { 1 } else { 0 }
    expect result == CommandResult { exit_code, stdout: "{report}\n" }
  })
}

test "a mistake in `known` ends every command with 2, before anything is run" with scenarios {
  with_members([("acme", "record", "record crash:kit")], () => {
    _ = run_command("run suite -o out")
    write_file("/offered", "")
    list_known("acme", [("reader", "ktis")])
    command =
      each("run suite -o new", "replay suite out/finding-1", "shrink suite out/finding-1 -o new")
    expect run_command(command) == CommandResult {
      exit_code: 2,
      stderr: "crosscheck: suite.json: acme has a known fault on ktis, which no sample uses\n",
    }

    expect read_file("/offered") == "" and not io.exists("new")
  })
}
