// Runs a saved example again, with the commands and limits that the suite has now.
import printf
import ./compare
import ./examples { Saved }
import ./shell { Shell }
import ./suite { Invalid, Member, Suite }
import ./trial { Trial }

pub data Outcome { has_failed: Bool, message: Text }

pub fn member_named(suite: Suite, name: Str) -> Member {
  claim succeeds == suite.members.any(member => member.name == name)
  claim if succeeds { result.name == name and suite.members.has(result) }

  suite.members.first_where(member => member.name == name)
    else fail Invalid { message: "suite.json has no member called {name}" }
}

pub fn failed(who: Str, how: Str) -> Outcome {
  Outcome { has_failed: true, message: "Fails: {who} {printf.replace_control_chars(how)}" }
}

// What a reader has to print for an example's sample.
pub fn expected_from(mode: compare.Mode, sample: [u8]) -> List<u8> {
  compare.canonical(mode, sample) catch e {
    fail Invalid { message: "the example's sample isn't JSON: {e}" }
  }
}

fn read_back(trial: Trial, reader: Member, written: [u8], sample: [u8]) -> Outcome {
  claim if succeeds {
    any Trial.attempt(_, line, offered, wanted) returned ending {
      line == reader.reader
        and offered == written
        and wanted is :sample(expected)
        and compare.canonical(trial.suite.compare, sample) == expected
        and result.has_failed == (ending is :failed(_, _))
    }
  }

  expected = expected_from(trial.suite.compare, sample)
  who = "{reader.name}'s reader"
  match trial.attempt(reader.reader, written, :sample(expected)) {
    :printed(_) => Outcome { has_failed: false, message: "Passes: {who} printed the sample" }
    :failed(how, _) => failed(who, how)
  }
}

// The reader is offered the saved bytes, unless `rewrite` asks for the writer to be run again.
pub fn run(trial: Trial, saved: Saved, rewrite: Bool) -> Outcome {
  // Nothing is run but the example's reader, on the saved bytes, and the outcome is that run's.
  claim before Shell.run(_, line, offered) {
    if not rewrite and saved.reading is some((name, written)) {
      offered == written
        and trial.suite.members.any(member => member.name == name and member.reader == line)
    }
  }

  claim if succeeds and not rewrite and saved.reading is some((name, written)) {
    any read_back(_, reader, offered, sample) returned outcome {
      reader.name == name and offered == written and sample == saved.sample and outcome == result
    }
  }

  // Otherwise the example's writer is given the saved sample, and the reader gets what it wrote.
  claim if succeeds and (rewrite or saved.reading is none) {
    any Trial.attempt(_, line, offered, _) returned ending {
      offered == saved.sample
        and trial.suite.members.any(member => member.name == saved.writer and member.writer == line)
        and if ending is :printed(rewritten) and saved.reading is some((name, _)) {
          any read_back(_, reader, bytes, sample) returned outcome {
            reader.name == name
              and bytes == rewritten
              and sample == saved.sample
              and outcome == result
          }
        } else {
          result.has_failed == (ending is :failed(_, _))
        }
    }
  }

  if not rewrite and saved.reading is some((reader, written)) {
    return read_back(trial, member_named(trial.suite, reader), written, saved.sample)
  }

  writer = member_named(trial.suite, saved.writer)
  who = "{writer.name}'s writer"
  match trial.attempt(writer.writer, saved.sample, :anything) {
    :failed(how, _) => failed(who, how)
    :printed(rewritten) => {
      (reader, _) = saved.reading
        else return Outcome { has_failed: false, message: "Passes: {who} ran without failing" }
      read_back(trial, member_named(trial.suite, reader), rewritten, saved.sample)
    }
  }
}
