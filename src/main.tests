// These tests run the real main on a simulated machine.
import server/scenarios { CommandResult, run_command, write_file }

test "a suite that can't be used ends the program with 2" with scenarios {
  scenarios.run(main, autostart: false, () => {
    expect run_command("run suite") == CommandResult {
      exit_code: 2,
      stderr: "crosscheck: suite/suite.json: no such file or folder\n",
    }

    write_file("suite/suite.json", `{"members": [], "samples": []}`)
    expect run_command("run suite") == CommandResult {
      exit_code: 2,
      stderr: "crosscheck: suite.json: there has to be at least one member\n",
    }
  })
}
