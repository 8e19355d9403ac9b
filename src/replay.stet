// Runs a saved example again, with the commands and limits that the suite has now.
import ./compare
import ./examples { Example }
import ./shell { Ending, Shell }
import ./suite { Member, Side }
import ./trial { Trial }

// The last command that was run, and how it failed, if it did.
pub data Replayed { member: Text, side: Side, failure: Text? }

pub fn Replayed.has_failed(self) -> Bool { @failure is not none }

fn outcome_of(member: Member, side: Side, ending: Ending) -> Replayed {
  Replayed {
    member: member.name,
    side,
    failure: if ending is :failed(how, _) { how } else { none },
  }
}

fn read_back(trial: Trial, reader: Member, written: [u8], example: Example) -> Replayed {
  claim if succeeds {
    any Trial.attempt(_, line, offered, wanted) returned ending {
      line == reader.reader
        and offered == written
        and wanted is :sample(expected)
        and compare.canonical(trial.suite.compare, example.sample) == expected
        and result.has_failed() == (ending is :failed(_, _))
    }
  }

  expected = example.expected(trial.suite.compare)
  outcome_of(reader, :reader, trial.attempt(reader.reader, written, :sample(expected)))
}

// The reader is offered the saved bytes, unless `rewrite` asks for the writer to be run again.
pub fn run(trial: Trial, example: Example, rewrite: Bool) -> Replayed {
  // Nothing is run but the example's reader, on the saved bytes, and the outcome is that run's.
  claim before Shell.run(_, line, offered) {
    if not rewrite and example.reading is some(reading) {
      offered == reading.written
        and trial.suite.members.any(
          member => member.name == reading.reader and member.reader == line
        )
    }
  }

  claim if succeeds and not rewrite and example.reading is some(reading) {
    any read_back(_, reader, offered, given) returned outcome {
      reader.name == reading.reader
        and offered == reading.written
        and given == example
        and outcome == result
    }
  }

  // Otherwise the example's writer is given the saved sample, and the reader gets what it wrote.
  claim if succeeds and (rewrite or example.reading is none) {
    any Trial.attempt(_, line, offered, _) returned ending {
      offered == example.sample
        and trial.suite.members.any(
          member => member.name == example.writer and member.writer == line
        )
        and if ending is :printed(rewritten) and example.reading is some(reading) {
          any read_back(_, reader, bytes, given) returned outcome {
            reader.name == reading.reader
              and bytes == rewritten
              and given == example
              and outcome == result
          }
        } else {
          result.has_failed() == (ending is :failed(_, _))
        }
    }
  }

  if not rewrite and example.reading is some(reading) {
    return read_back(trial, trial.suite.member_named(reading.reader), reading.written, example)
  }

  writer = trial.suite.member_named(example.writer)
  ending = trial.attempt(writer.writer, example.sample, :anything)
  if ending is :printed(rewritten) and example.reading is some(reading) {
    return read_back(trial, trial.suite.member_named(reading.reader), rewritten, example)
  }

  outcome_of(writer, :writer, ending)
}
