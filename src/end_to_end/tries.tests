// Tests of which failures count, when a command doesn't do the same on every try.
import server/scenarios { read_file, run_command }
import ./fake_shell { try_count }
import ./machine { cells, replayed, with_members }

// What a command can do on one try. A writer's output isn't judged, so it can't garble.
table Act | how: Str {
  behave  | ""
  crash   | "exited with 139"
  shout   | "exited with 1: \u{fffd}[2Jno"
  hang    | "took over 10s"
  garble  | "printed [] where the sample has \"kit-inch\""
}

type LaterTry = Int where 2 <= it <= 8

// What a command does with kit-inch on its first try, and on one later try. It behaves on the rest.
data Habit { first: Act, later: Act, later_try: LaterTry }

type WritersHabit = Habit where it.first is not :garble and it.later is not :garble

// The first word does nothing, but gives each command its own count of tries.
fn Habit.line(self, name: Str) -> Text {
  "behave:{name} {@first.name}@1:kit-inch {@later.name}@{@later_try}:kit-inch"
}

type Standing = sound | excused(Act) | unsteady(Act) | broken(Act)

// A model of how a command is judged, and of how many tries that takes.
fn Habit.standing(self, jobs: Int) -> (Standing, Int) {
  fails_again = @later is not :behave
  if @first is :behave { return (:sound, 1) }
  if fails_again and @later_try == 2 { return (:broken(@later), 2) }
  if jobs == 1 and @first is not :hang { return (:unsteady(@first), 2) }
  if fails_again and @later_try <= 7 { return (:unsteady(@later), @later_try) }
  (:excused(@first), 7)
}

// What the model says of a run: the lines of failures.txt, and those at the end of the report.
data Lists { counted: Text = "", uncounted: Text = "" }

// Returns whether the sample may stay in the table.
fn Lists.add(edit self, who: Str, standing: Standing) -> Bool {
  match standing {
    :sound => {}
    :excused(act) => @uncounted.add("  {who} {act.how}\n")
    :unsteady(act) | :broken(act) => @counted.add("{who} {act.how}\n")
  }

  standing is :sound | :excused(_)
}

test "a failure that a neighbor caused is listed, but isn't counted" with scenarios {
  with_members([("acme", "frail", "copy"), ("bolt", "hog:plain", "copy")], () => {
    result = run_command("run suite -o out -j 2")
    expect result.exit_code == 0
    expect result.stdout.ends_with("aren't counted:\n  plain: acme's writer exited with 1\n")
  })
}

test "commands that only fail beside each other have all of their later tries alone"
    with scenarios {
  members = [
    ("acme", "frail hog", "copy"),
    ("bolt", "frail frail hog", "copy"),
    ("cog", "hog", "copy"),
  ]
  with_members(members, () => {
    result = run_command("run suite -o out -j 3")
    expect result.exit_code == 0 and cells(result.stdout) == List.filled(3, "4/4 4/4 4/4")
    expect result.stdout.ends_with(
      "  kit-inch: acme's writer exited with 1\n  kit-inch: bolt's writer exited with 1\n"
    )
  })
}

test "readers get an unsteady writer's first good bytes, and are judged on them as usual"
    with scenarios {
  writer = "crash@1:kit mark@2:kit crash@4:kit"
  with_members([("acme", writer, "copy"), ("bolt", "copy", "reject-marks")], () => {
    result = run_command("run suite -o out -j 2")
    expect cells(result.stdout) == ["2/4 2/4", "4/4 4/4"]
    expect result.stdout.ends_with("""
      Finding 1. One of these is at fault, and the evidence fits each equally well:
          - acme's writer, on samples that use kits
          - bolt's reader, on samples that use kits
        Explains 2 failures: acme -> bolt
        Example: kit from acme: bolt's reader exited with 1
        To reproduce: crosscheck replay suite out/finding-1

      Finding 2. Most likely at fault: acme's writer, which fails only sometimes
        Explains 2 failures: acme (while writing)
        Example: kit: acme's writer exited with 139
        To reproduce: crosscheck replay suite out/finding-2

      """)

    expect read_file("out/finding-1/written") == "\"kit\"\t"
    expect read_file("out/finding-2/written") is none
  })
}

test "an unsteady reader's example is its earliest failure, and replay tries that once"
    with scenarios {
  with_members([("acme", "copy", "copy"), ("bolt", "stamp", "garble@1:kit crash@4:kit")], () => {
    expect run_command("run suite -o out -j 1").stdout.ends_with("""
      Finding 1. Most likely at fault: bolt's reader, which fails only sometimes
        Explains 4 failures: acme, bolt -> bolt
        Example: kit from acme: bolt's reader printed [] where the sample has "kit"
        To reproduce: crosscheck replay suite out/finding-1

      """)

    expect read_file("out/finding-1/written") == `"kit"`
    expect replayed("out/finding-1") == (0, "Passes: bolt's reader printed the sample\n")
    expect replayed("out/finding-1") == (1, "Fails: bolt's reader exited with 139\n")
  })
}

test "a first try that the machine couldn't make isn't counted, even with one job" with scenarios {
  with_members([("acme", "copy", "copy")], () => {
    // The second start is the empty command's, which shows that the machine is at fault.
    for _ in 0..2 { Exec.spawn.answer_next(:failed(:other)) }
    result = run_command("run suite -o out -j 1")
    expect result.exit_code == 0 and cells(result.stdout) == ["4/4"]
    expect result.stdout.ends_with(
      "aren't counted:\n  plain: acme's writer couldn't be run: sh: the system reported an error\n"
    )
  })
}

test "on whichever tries commands fail, just the failures that happened alone are counted" (
  writers: [WritersHabit; 2],
  readers: [Habit; 2],
  has_one_job: Bool,
) with scenarios {
  set_time_limit(120s)
  jobs = if has_one_job { 1 } else { 2 }
  names: [Str] = ["a", "b"]

  // b marks its bytes, so a reader's tries on them are counted apart from those on a's.
  writing = [writers[0].line("a-writer"), "mark {writers[1].line("b-writer")}"]
  reading = [readers[0].line("a-reader"), readers[1].line("b-reader")]
  written: [Str] = [`"kit-inch"`, "\"kit-inch\"\t"]
  with_members([("a", writing[0], reading[0]), ("b", writing[1], reading[1])], () => {
    result = run_command("run suite -o out -j {jobs}")
    var lists = Lists {}, rows = List<Text>()
    var unsteady_writers = List<Text>(), unsteady_readers = List<Text>()
    for w, writer in names {
      (wrote, write_count) = writers[w].standing(jobs)
      expect try_count(writing[w], `"kit-inch"`) == write_count
      is_written = lists.add("kit-inch: {writer}'s writer", wrote)
      if wrote is :unsteady(_) { unsteady_writers.push("{writer}'s writer") }

      var row: List<Text> = ["3/4", "3/4"]
      for r, reader in names {
        if wrote is :broken(_) { break }
        (reads, read_count) = readers[r].standing(jobs)
        expect try_count(reading[r], written[w]) == read_count
        is_read = lists.add("kit-inch from {writer}: {reader}'s reader", reads)
        if reads is :unsteady(_) { unsteady_readers.push_unique("{reader}'s reader") }
        if is_written and is_read { row[r] = "4/4" }
      }

      rows.push(row.join(" "))
    }

    expect cells(result.stdout) == rows
    expect result.exit_code == if lists.counted.is_empty() { 0 } else { 1 }
    expect read_file("out/failures.txt") == lists.counted
    expect (result.stdout.cut_text("aren't counted:\n").1 else "") == lists.uncounted

    // The findings end with one for each unsteady command. There are others only if one is broken.
    blamed = result.stdout.lines().filter_map(line => line.strip_prefix("Finding "))
    unsteady = unsteady_writers + unsteady_readers
    expect blamed.last_items(unsteady.size).map(line => "{line[3..]}")
      == unsteady.map(who => "Most likely at fault: {who}, which fails only sometimes")
    is_any_broken = writers.any(habit => habit.standing(jobs).0 is :broken(_))
      or readers.any(habit => habit.standing(jobs).0 is :broken(_))
    expect (blamed.size > unsteady.size) == is_any_broken
  })
}
