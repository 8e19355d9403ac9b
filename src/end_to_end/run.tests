// Tests of `crosscheck run`: its report, its commands and its folder.
import exec
import io
import json
import tasks
import server/scenarios { CommandResult, read_file, run_command, start_command, write_file }
import ./flaws { Flaws, comes_back }
import ./machine { cells, mixed, replayed, with_members }

test "members that agree get a full table, and exit code 0" with scenarios {
  with_members([("acme", "copy", "copy"), ("bolt", "copy", "copy")], () => {
    expect run_command("run suite -o out") == CommandResult {
      stdout: """
        Samples that came back

        writer \\ reader  acme  bolt
        acme              4/4   4/4
        bolt              4/4   4/4

        No findings: every sample came back from every pair.

        """,
    }
  })
}

test "a writer's failures fill its row, and a reader's its column" with scenarios {
  with_members([("acme", "crash:kit", "copy"), ("bolt", "copy", "garble:plain")], () => {
    result = run_command("run suite -o out")
    expect result.exit_code == 1 and cells(result.stdout) == ["2/4 1/4", "4/4 3/4"]
  })
}

test "the report names each fault, and both sides of a tie" with scenarios {
  with_members(mixed, () => {
    expect run_command("run suite -o out") == CommandResult {
      exit_code: 1,
      stdout: """
        Samples that came back

        writer \\ reader  acme  bolt  cog
        acme              3/4   2/4  4/4
        bolt              3/4   4/4  4/4
        cog               2/4   3/4  3/4

        Finding 1. Most likely at fault: acme's reader, on kit-inch (no one feature accounts for it; kits with units is a lead)
          Explains 3 failures: acme, bolt, cog -> acme
          Example: kit-inch from acme: acme's reader printed [] where the sample has "kit-inch"
          To reproduce: crosscheck replay suite out/finding-1

        Finding 2. Most likely at fault: cog's writer, on plain (no one feature accounts for it)
          Explains 1 failure: cog (while writing)
          Example: plain: cog's writer exited with 139
          To reproduce: crosscheck replay suite out/finding-2

        Finding 3. One of these is at fault, and the evidence fits each equally well:
            - acme's writer, on samples that use units
            - bolt's reader, on samples that use units
          Explains 2 failures: acme -> bolt
          Example: inch from acme: bolt's reader exited with 1
          To reproduce: crosscheck replay suite out/finding-3

        """,
    }
  })
}

test "failures.txt lists every failure, and a command's words can't control the terminal"
    with scenarios {
  with_members([("acme", "crash:plain", "shout:kit")], () => {
    _ = run_command("run suite -o out")
    expect read_file("out/failures.txt") == """
      plain: acme's writer exited with 139
      kit from acme: acme's reader exited with 1: \u{fffd}[2Jno
      kit-inch from acme: acme's reader exited with 1: \u{fffd}[2Jno

      """
  })
}

test "all readers are offered one run's bytes, on a second try too" with scenarios {
  members = [
    ("acme", "stamp", "record"),
    ("bolt", "crash", "record crash"),
    ("cog", "crash", "record"),
  ]
  with_members(members, () => {
    _ = run_command("run suite -o out --jobs 3")
    offered = (read_file("/offered") else "").lines().map(line => "{line}")
    expect offered == [`"plain" `, `"kit"  `, `"inch"   `, `"kit-inch"    `].flat_map(written => {
      List.filled(4, "{written}")
    })
  })
}

test "however a reader goes wrong, the readers beside it keep their results" with scenarios {
  wild = each("crash", "hang", "garble", "hog crash")
  jobs = each(1, 3)
  with_members(
    [("acme", "copy", "frail"), ("bolt", "copy", wild), ("cog", "copy", "garble:kit")],
    () => {
      expect cells(run_command("run suite -o out -j {jobs}").stdout)
        == List.filled(3, "4/4 0/4 2/4")
    },
  )
}

test "a reader that crashes with a lock in its home folder doesn't lock out another"
    with scenarios {
  with_members([("acme", "copy", "lock crash"), ("bolt", "copy", "lock unlock")], () => {
    report = run_command("run suite -o out -j {each(1, 2)}").stdout
    expect cells(report) == ["0/4 4/4", "0/4 4/4"] and not report.contains("bolt's")
  })
}

test "the folder has the report, and each example has the very bytes that failed" with scenarios {
  with_members([("acme", "stamp", "crash:kit"), ("bolt", "crash:inch", "copy")], () => {
    printed = run_command("run suite -o out").stdout
    expect read_file("out/report.txt") == printed

    // The second of acme's runs ends with two spaces.
    expect read_file("out/finding-1/written") == `"kit"  `
    expect read_file("out/finding-1/sample") == `"kit"`
    expect json.equals(
      read_file("out/finding-1/example.json") else "",
      `{"sample": "kit", "writer": "acme", "reader": "acme", "failure": "exited with 139"}`,
    )

    expect read_file("out/finding-2/sample") == `"inch"`
    expect read_file("out/finding-2/written") is none
    expect io.list_names("out") == ["failures.txt", "finding-1", "finding-2", "report.txt"]
  })
}

// This covers what the proofs don't: the table's layout, and an example's way through the disk.
test "whatever the flaws, the table is as a model says, and each example fails as it's reported" (
  all_flaws: [Flaws; 3],
) with scenarios {
  set_time_limit(120s)
  members = [all_flaws[0].member("a"), all_flaws[1].member("b"), all_flaws[2].member("c")]
  with_members(members.map(member => (member.0[..], member.1[..], member.2[..])), () => {
    result = run_command("run suite -o out")
    counts = all_flaws.map(writer => all_flaws.map(reader => {
      ["plain", "kit", "inch", "kit-inch"].count(sample => comes_back(sample, writer, reader))
    }))

    expect cells(result.stdout) == counts.map(row => row.map(count => "{count}/4").join(" "))
    expect result.exit_code == if counts.all(row => row == [4, 4, 4]) { 0 } else { 1 }

    shown = result.stdout.lines().filter_map(line => line.strip_prefix("  Example: "))
    expect shown.is_empty() == (result.exit_code == 0)
    for at, example in shown {
      (origin, some(failure)) = example.cut_text(": ") else panic("an example has a colon")
      expect replayed("out/finding-{at + 1}") == (1, "Fails: {failure}\n")

      (sample, writer) = origin.cut_text(" from ")
      expect read_file("out/finding-{at + 1}/sample") == json.quote(sample)
      if writer is some(name) {
        mark = if sample.contains(all_flaws[name[0] - 'a'].marks.name) { "\t" } else { "" }
        expect read_file("out/finding-{at + 1}/written") == "{json.quote(sample)}{mark}"
      }
    }
  })
}

test "a folder that exists is left alone" with scenarios {
  with_members([("acme", "copy", "copy")], () => {
    write_file("out/report.txt", "last week's")
    expect run_command("run suite -o out").exit_code == 2
    expect read_file("out/report.txt") == "last week's"
  })
}

test "of two runs into one folder, just one goes ahead" with scenarios {
  with_members([("acme", "frail", "copy")], () => {
    codes = tasks.map_index(2, _ => run_command("run suite -o out").exit_code)
    expect codes.sorted() == [0, 2] and read_file("out/report.txt") is not none
  })
}

test "an interrupted run blames nobody, and leaves nothing behind" with scenarios {
  with_members([("acme", "frail", "crash"), ("bolt", "copy", "hang")], () => {
    process = start_command("run suite -o out")
    _ = tasks.sleep(each(500ms, 5s, 15s, 25s))
    process.signal(:term)
    expect process.wait_for_exit(5s) == 143
    expect process.stdout() == "" and process.stderr() == ""
    expect not io.exists("out") and io.list_names("/tmp") == ["other"]
  })
}

test "a shell that can't start blames nobody, and leaves no folder" with scenarios {
  with_members([("acme", "copy", "copy")], () => {
    Exec.register("sh", exec.Script { runnable: false })
    expect run_command("run suite -o out") == CommandResult {
      exit_code: 2,
      stderr: "crosscheck: couldn't run a command: sh isn't a program\n",
    }

    expect not io.exists("out")
  })
}

test "a suite that can't be used ends the program with 2" with scenarios {
  with_members([], () => {
    expect run_command("run nowhere -o out") == CommandResult {
      exit_code: 2,
      stderr: "crosscheck: nowhere/suite.json: no such file or folder\n",
    }

    expect run_command("run suite -o out") == CommandResult {
      exit_code: 2,
      stderr: "crosscheck: suite.json: there has to be at least one member\n",
    }
  })
}
