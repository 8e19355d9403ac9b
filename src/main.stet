// crosscheck run SUITE
import cli
import io
import system
import ./suite

// Pipes each member's writer into every member's reader, and says which side needs fixing.
data Options { command: Command }

type Command =
  | run(suite: cli.File)  // try every pair on every sample

Options is cli.Cli { command as "COMMAND" }

fn run(folder: Path) -> u8 {
  loaded = suite.load(folder)
  members = loaded.members.size.with_noun("member", "members")
  io.write_stdout("{members}, {loaded.samples.size.with_noun("sample", "samples")}\n")
  0
}

fn complain(message: Str) -> u8 { io.report(2, "crosscheck: {system.unquoted_line(message)}") }

fn main() -> u8 {
  options = cli.read<Options>("crosscheck") catch e { return cli.report(e) }
  :run(folder) = options.command
  run(folder.path()) catch e {
    match e {
      suite.Invalid(invalid) => complain(invalid.message)
      io.Error(failure) => complain(failure.unquoted())
    }
  }
}
