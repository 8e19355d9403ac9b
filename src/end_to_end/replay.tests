// Tests of `crosscheck replay`.
import server/scenarios { read_file, run_command, write_file }
import ./machine { mixed, replayed, with_members, write_suite }

test "each example fails again as it did, and passes once its reader or writer is fixed"
    with scenarios {
  with_members(mixed, () => {
    _ = run_command("run suite -o out")
    expect replayed("out/finding-1")
      == (1, "Fails: acme's reader printed [] where the sample has \"kit-inch\"\n")
    expect replayed("out/finding-2") == (1, "Fails: cog's writer exited with 139\n")
    expect replayed("out/finding-3") == (1, "Fails: bolt's reader exited with 1\n")
    expect replayed("out/finding-3 --rewrite") == (1, "Fails: bolt's reader exited with 1\n")

    write_suite([
      ("acme", "copy", "copy"),
      ("bolt", "copy", "reject-marks"),
      ("cog", "copy", "copy"),
    ])
    expect replayed("out/finding-1") == (0, "Passes: acme's reader printed the sample\n")
    expect replayed("out/finding-2") == (0, "Passes: cog's writer ran without failing\n")

    // The saved bytes are from before acme's writer was fixed.
    expect replayed("out/finding-3") == (1, "Fails: bolt's reader exited with 1\n")
    expect replayed("out/finding-3 --rewrite") == (0, "Passes: bolt's reader printed the sample\n")
  })
}

test "replay offers the bytes that failed, though the writer would now write others"
    with scenarios {
  with_members([("acme", "stamp", "record crash:kit")], () => {
    _ = run_command("run suite -o out")
    write_file("/offered", "")
    expect replayed("out/finding-1").0 == 1 and replayed("out/finding-1 --rewrite").0 == 1

    // The example is from the second of the writer's four runs, and the rewrite is its fifth.
    expect read_file("/offered") == "\"kit\"  \n\"kit\"     \n"
  })
}

test "a member can replay its reader's example with a suite that has only itself" with scenarios {
  with_members(mixed, () => {
    _ = run_command("run suite -o out")
    write_suite([("bolt", "copy", "reject-marks")])
    expect replayed("out/finding-3") == (1, "Fails: bolt's reader exited with 1\n")
    expect replayed("out/finding-1") == (2, "crosscheck: suite.json has no member called acme\n")
  })
}
