// Tests of `crosscheck shrink`.
import io
import json
import tasks
import server/scenarios { CommandResult, read_file, run_command, start_command, write_file }
import ./machine { replayed, with_members }

// Saves an example of a's writer, or else of this reader on its bytes, in the folder "found".
fn write_example(reader: Str?, sample: Str) {
  named = reader.map(name => json.quote(name)) else "null"
  write_file(
    "found/example.json",
    "\{\"sample\": \"kit\", \"writer\": \"a\", \"reader\": {named}, \"failure\": \"was old\"}",
  )
  write_file("found/sample", sample)
  if reader is not none { write_file("found/written", "stale") }
}

fn shrunk(options: Str = "") -> CommandResult {
  run_command("shrink suite found -o small {options}".trim())
}

fn refused(reason: Str) -> CommandResult {
  CommandResult { exit_code: 2, stderr: "crosscheck: {reason}\n" }
}

// Shrinks an example of b's reader on a's bytes. Returns the sample that's left, and its failure.
fn shrink_with(members: [(Str, Str, Str)], sample: Str, options: Str = "") -> (Text, Text) {
  var lines = List<Text>()
  with_members(members, () => {
    write_example("b", sample)
    result = shrunk(options)
    expect result.exit_code == 1 and result.stderr == ""
    lines = result.stdout.lines()[1..3].map(line => "{line.cut(' ').1 else ""}")
    expect read_file("small/sample") == if lines[0] == sample { sample } else { "{lines[0]}\n" }
  })

  (lines[0], lines[1])
}

// A sample's digits that a command can need, or crash on.
type Digit = Int where 1 <= it <= 4

data Quirks { needs: Digit?, crashes_on: Digit? }

fn Quirks.line(self) -> Text {
  "copy {@needs.map(digit => "need:{digit}") else ""} {@crashes_on.map(digit => "crash:{digit}") else ""}"
}

fn Quirks.exit_code(self, digits: [Int]) -> Int {
  if @needs is some(digit) and not digits.has(digit) { return 5 }
  if @crashes_on is some(digit) and digits.has(digit) { 139 } else { 0 }
}

// A model of whether a sample can be kept, where b's reader crashes on a's bytes at the start.
fn can_keep(writers: [Quirks], readers: [Quirks], digits: [Int]) -> Bool {
  writers[0].exit_code(digits) == 0
    and readers[1].exit_code(digits) == 139
    and writers.all(writer => readers.all(reader => {
      [writer, reader].any(side => side.exit_code([1, 2, 3, 4]) != 0)
        or [writer, reader].all(side => side.exit_code(digits) == 0)
    }))
}

test "an example with nothing to cut is saved as it fails now, and can be used again"
    with scenarios {
  with_members([("a", "stamp", "copy"), ("b", "copy", "shout")], () => {
    write_example("b", " 12 ")
    expect shrunk() == CommandResult {
      exit_code: 1,
      stdout: "Shrunk from 4 to 4 bytes\nSample:  12 \n"
        + "Fails: b's reader exited with 1: \u{fffd}[2Jno\n"
        + "To reproduce: crosscheck replay suite small\n",
    }

    expect read_file("small/sample") == " 12 " and read_file("small/written") == " 12  "
    expect json.equals(
      read_file("small/example.json") else "",
      `{"sample": "kit", "writer": "a", "reader": "b", "failure": "exited with 1: \u001b[2Jno"}`,
    )

    expect read_file("found/written") == "stale"
    expect replayed("small") == (1, "Fails: b's reader exited with 1: \u{fffd}[2Jno\n")
    expect run_command("shrink suite small -o smaller").exit_code == 1
  })
}

test "an example that passes now isn't shrunk, even if no pair is compatible" with scenarios {
  (reader, line) = each<(Str?, Str)>(("a", "copy"), (none, "copy"), (none, "crash"))
  with_members([("a", "copy", line)], () => {
    write_example(reader, `"kit"`)
    expect shrunk() == CommandResult { stdout: "Nothing to shrink: the example passes now\n" }
    expect not io.exists("small")
  })
}

test "shrink refuses an example that's unsteady, can't be written or has no pair" with scenarios {
  sometimes = "fails only sometimes: it exited with 139"
  no_pair = "no pair is compatible on the sample, so none could show that a cut is valid"
  (writer, reader, other_reader, reason) = each<(Str, Str, Str, Str)>(
    ("crash@1 crash@3", "crash", "copy", "a's writer {sometimes}"),
    ("crash@1 crash@3", "copy", "copy", "a's writer {sometimes}"),
    ("mark", "crash@1 crash@3", "crash", "b's reader {sometimes}"),
    ("crash", "copy", "copy", "the example now fails while writing: a's writer exited with 139"),
    ("copy", "crash", "garble", no_pair),
    // A pair that's unsteady isn't compatible.
    ("mark", "crash", "crash@1 crash@3", no_pair),
  )
  with_members([("a", writer, other_reader), ("b", "copy", reader)], () => {
    write_example("b", `"kit"`)
    expect shrunk("-j {each(1, 2)}") == refused("can't shrink: {reason}")
    expect not io.exists("small")
  })
}

test "shrink refuses a writer's example if that writer is unsteady" with scenarios {
  with_members([("a", "crash@1", "copy"), ("b", "copy", "copy")], () => {
    write_example(none, `"kit"`)
    expect shrunk("-j 1")
      == refused("can't shrink: a's writer fails only sometimes: it exited with 139")
  })
}

test "shrink ends with 2 on bad input, and leaves a folder that exists alone" with scenarios {
  with_members([("a", "copy", "copy")], () => {
    expect shrunk() == refused("found/example.json: no such file or folder")
    write_example("b", `"kit"`)
    expect shrunk() == refused("suite.json has no member called b")
    write_example("a", "[1,")
    result = shrunk()
    expect result.exit_code == 2 and result.stderr.contains("the example's sample isn't JSON")
    expect not io.exists("small")

    write_example("a", `"kit"`)
    expect run_command("shrink suite found -o found").exit_code == 2
    expect io.list_names("found") == ["example.json", "sample", "written"]
  })
}

test "a cut is only kept if the command fails in the same way" with scenarios {
  // On less than the whole, each of these readers would fail in some other way.
  (reader, how) = each(
    ("crash:7 shout", "exited with 139"),
    ("hang:7 crash", "took over 10s"),
    ("need:7 garble", "printed [] where the sample has [7]"),
  )
  expect shrink_with([("a", "copy", "copy"), ("b", "copy", reader)], "[6, 7, 8]")
    == ("[7]", "b's reader {how}")
}

test "only the pairs that were compatible at the start have to be compatible" with scenarios {
  members = [
    ("a", "copy", "need:1"),
    ("b", "need:2", "crash:3"),
    ("c", "need:4 crash:5", "need:4 crash:5"),
  ]
  expect shrink_with(members, "[1, 2, 3, 4, 5]", "-j {each(1, 3)}").0 == "[1,2,3]"
}

test "a cut isn't kept if a command that matters is unsteady on it" with scenarios {
  flaky = "crash@1:[1] crash@3:[1]"
  members = each<[(Str, Str, Str); 2]>(
    [("a", "mark", "copy"), ("b", "copy", "crash:1,2 {flaky}")],
    [("a", "mark", flaky), ("b", "copy", "crash:1")],
    [("a", "mark {flaky}", "copy"), ("b", "copy", "crash:1")],
    [("a", "mark", "copy"), ("b", flaky, "crash:1")],
  )
  expect shrink_with(members, "[1,2]\n", "-j {each(1, 2)}").0 == "[1,2]"
}

test "a failure that a neighbor caused doesn't stop a cut" with scenarios {
  members = [("a", "copy", "frail"), ("b", "copy", "crash:1"), ("c", "copy", "hog:[1]")]
  expect shrink_with(members, "[1, 2]", "-j 3").0 == "[1]"
}

test "the bytes that are saved are those that failed, and that the other readers got"
    with scenarios {
  with_members([("a", "stamp", "record"), ("b", "crash", "record crash:1")], () => {
    write_example("b", "[1, 2]")
    expect shrunk().stdout.starts_with("Shrunk from 6 to 4 bytes\nSample: [1]\n")

    // The writer's third run was on [1], and its fourth on a sample that wasn't kept.
    written = read_file("small/written") else ""
    expect written == "[1]\n   " and (read_file("/offered") else "").count("{written}\n") == 3
    expect (read_file("/offered") else "").count("[1]") == 3
  })
}

test "shrink only says that it stopped if it needed another try" with scenarios {
  with_members([("a", "record crash:1", "copy"), ("b", "copy", "copy")], () => {
    write_example(none, "[1, 2]")
    (tries, sample, has_stopped) = each((1, "[1, 2]", true), (2, "[1]\n", false))
    printed = shrunk("--tries {tries}").stdout
    expect printed.ends_with("small\nStopped at the limit on tries, so it may shrink further\n")
      == has_stopped
    expect read_file("small/sample") == sample and read_file("small/written") is none
    offered = Set.of((read_file("/offered") else "").lines().filter(line => not line.is_empty()))
    expect offered.size == tries + 1
    expect run_command("shrink suite found -o other --tries 0").exit_code == 2
  })
}

test "an interrupted shrink leaves nothing behind" with scenarios {
  with_members([("a", "frail", "frail"), ("b", "copy", "hang:1")], () => {
    write_example("b", "[1, 2, 3, 4]")
    process = start_command("shrink suite found -o small")
    _ = tasks.sleep(each(500ms, 15s, 42500ms, 55s, 75s))
    process.signal(:term)
    expect process.wait_for_exit(5s) == 143
    expect process.stdout() == "" and process.stderr() == ""
    expect not io.exists("small") and io.list_names("/tmp") == ["other"]
  })
}

test "of two shrinks into one folder, just one goes ahead" with scenarios {
  with_members([("a", "frail", "copy"), ("b", "copy", "crash:1")], () => {
    write_example("b", "[1, 2]")
    expect tasks.map_index(2, _ => shrunk().exit_code).sorted() == [1, 2]
    expect read_file("small/sample") == "[1]\n"
  })
}

test "whatever the quirks, a model would keep the shrunk sample and no cut of it, with any jobs" (
  needs: [Digit?; 3],
  bad: Digit,
  others: [Quirks; 3],
) with scenarios {
  set_time_limit(120s)
  writers = [Quirks { needs: needs[0], crashes_on: none }, others[0], others[1]]
  readers = [
    Quirks { needs: needs[1], crashes_on: none },
    Quirks { needs: needs[2], crashes_on: bad },
    others[2],
  ]
  names: [Str] = ["a", "b", "c"]
  lines = List.filled_by(3, at => (names[at], writers[at].line(), readers[at].line()))
  members = lines.map(member => (member.0, member.1[..], member.2[..]))
  (sample, failure) = shrink_with(members, "[1, 2, 3, 4]", "-j 1")
  expect shrink_with(members, "[1, 2, 3, 4]", "-j 3") == (sample, failure)

  digits = json.decode<List<Int>>(sample)
  expect failure == "b's reader exited with 139" and can_keep(writers, readers, digits)
  for cut in digits {
    expect not can_keep(writers, readers, digits.filter(digit => digit != cut))
  }
}
