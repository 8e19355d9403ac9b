// Runs the real main on a simulated machine, and reads what it prints.
import json
import server/scenarios { run_command, write_file }
import ../main
import ./fake_shell { fake_shell }

// Each member is a name, a writer and a reader. A sample is named for the features that it uses.
pub fn write_suite(members: [(Str, Str, Str)]) {
  listed = members.map(((name, writer, reader)) => {
    json.object().put("name", name).put("writer", writer).put("reader", reader).finish()
  })

  samples = [
    `{"file": "plain"}`,
    `{"file": "kit", "features": ["kits"]}`,
    `{"file": "inch", "features": ["units"]}`,
    `{"file": "kit-inch", "features": ["kits", "units"]}`,
  ]
  for file in ["plain", "kit", "inch", "kit-inch"] { write_file("suite/{file}", json.quote(file)) }
  write_file(
    "suite/suite.json",
    "\{\"members\": [{listed.join(",")}], \"samples\": [{samples.join(",")}]}",
  )
}

pub fn with_members(members: [(Str, Str, Str)], scene: fn()) {
  scenarios.run(
    main.main,
    autostart: false,
    files: [("/tmp/other", "")],
    other_programs: fake_shell,
    () => {
      write_suite(members)
      scene()
    },
  )
}

// The cells of the report's table, a row at a time.
pub fn cells(report: Str) -> List<Text> {
  rows = report.split_text("\n\n").get(1) else panic("there's no table")
  rows.lines()[1..].map(row => row.words().list()[1..].join(" "))
}

pub fn replayed(arguments: Str) -> (Int, Text) {
  result = run_command("replay suite {arguments}")
  (result.exit_code, result.stdout + result.stderr)
}

// Only bolt rejects what acme marks, so either of them may be wrong.
pub const mixed: [(Str, Str, Str)] = [
  ("acme", "mark:inch", "garble:kit-inch"),
  ("bolt", "copy", "reject-marks"),
  ("cog", "crash:plain", "copy"),
]
