// Saves an example for each finding, in a folder that can be sent to a member:
//
//     example.json  who took part, and what went wrong
//     sample        what the writer was given
//     written       what it wrote, unless the writer itself failed
import io
import json { Json }
import ./diagnosis { Finding }
import ./suite { Invalid, Suite }

// `reader` is none if the writer itself failed.
data Example is Json { sample: Text, writer: Text, reader: Text?, failure: Text }

// A writer needn't write the same bytes twice, and any failure may become an example. So the bytes
// of each wait here, and not in memory, until the findings are known.
fn held_file(out: Path, sample: Size, writer: Size) -> Path { "{out}/held/{sample}-{writer}" }

pub fn hold(out: Path, sample: Size, writer: Size, written: [u8]) {
  io.make_folders("{out}/held", durable: false)
  io.save(held_file(out, sample, writer), written, durable: false)
}

// Findings are numbered from 1.
pub fn folder_name(number: Int) -> Text { "finding-{number}" }

pub fn save_all(out: Path, tried: Suite, findings: [Finding]) {
  for at, finding in findings {
    failure = finding.example
    sample = tried.samples[failure.sample]
    example = Example {
      sample: sample.file,
      writer: tried.members[failure.writer].name,
      reader: failure.reader.map(reader => tried.members[reader].name),
      failure: failure.how,
    }

    folder: Path = "{out}/{folder_name(at + 1)}"
    io.make_folders(folder)
    io.save("{folder}/example.json", "{json.pretty(json.encode(example))}\n")
    io.save("{folder}/sample", sample.contents)
    if failure.reader is not none {
      io.copy_file(held_file(out, failure.sample, failure.writer), "{folder}/written")
    }
  }

  io.remove_tree("{out}/held")
}

// `reading` has the reader's name and the bytes that it was offered, unless the writer failed.
pub data Saved { writer: Text, sample: List<u8>, reading: (Text, List<u8>)? }

pub fn load(folder: Path) -> Saved {
  example = json.decode_strict<Example>(io.read("{folder}/example.json")) catch json.Error(e) {
    fail Invalid { message: "example.json: {e}" }
  }

  Saved {
    writer: example.writer,
    sample: io.read("{folder}/sample"),
    reading: example.reader.map(reader => (reader, io.read("{folder}/written"))),
  }
}
