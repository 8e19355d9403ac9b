// Runs a saved example again, with the commands and limits that the suite has now.
import printf
import ./compare
import ./examples { Saved }
import ./suite { Invalid, Member, Suite }
import ./trial { Trial }

pub data Outcome { has_failed: Bool, message: Text }

fn member_named(loaded: Suite, name: Str) -> Member {
  loaded.members.first_where(member => member.name == name)
    else fail Invalid { message: "suite.json has no member called {name}" }
}

fn failed(who: Str, how: Str) -> Outcome {
  Outcome { has_failed: true, message: "Fails: {who} {printf.replace_control_chars(how)}" }
}

fn read_back(runner: Trial, reader: Member, written: [u8], sample: [u8]) -> Outcome {
  expected = compare.canonical(runner.suite.compare, sample) catch e {
    fail Invalid { message: "the example's sample isn't JSON: {e}" }
  }

  who = "{reader.name}'s reader"
  match runner.attempt(reader.reader, written, :sample(expected)) {
    :printed(_) => Outcome { has_failed: false, message: "Passes: {who} printed the sample" }
    :failed(how) => failed(who, how)
  }
}

// The reader is offered the saved bytes, unless `rewrite` asks for the writer to be run again.
pub fn run(runner: Trial, saved: Saved, rewrite: Bool) -> Outcome {
  if not rewrite and saved.reading is some((reader, written)) {
    return read_back(runner, member_named(runner.suite, reader), written, saved.sample)
  }

  writer = member_named(runner.suite, saved.writer)
  who = "{writer.name}'s writer"
  match runner.attempt(writer.writer, saved.sample, :anything) {
    :failed(how) => failed(who, how)
    :printed(rewritten) => {
      (reader, _) = saved.reading
        else return Outcome { has_failed: false, message: "Passes: {who} ran without failing" }
      read_back(runner, member_named(runner.suite, reader), rewritten, saved.sample)
    }
  }
}
