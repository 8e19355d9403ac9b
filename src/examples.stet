// Saves an example for each finding, or a shrunk one, in a folder that can be sent to a member:
//
//     example.json  who took part, and what went wrong
//     sample        what the writer was given
//     written       what it wrote, unless the writer itself failed
import io
import json { Json }
import ./compare
import ./diagnosis { Finding }
import ./evidence { Failure }
import ./shrink { Failing }
import ./suite { Invalid, Suite }

// `reader` is none if the writer itself failed.
data Example is Json { sample: Text, writer: Text, reader: Text?, failure: Text }

// A writer needn't write the same bytes twice, and any failure may become an example. So the bytes
// of each wait here, and not in memory, until the findings are known.
fn held_file(out: Path, sample: Size, writer: Size) -> Path {
  "{out}/held/{held_name(sample, writer)}"
}

fn held_name(sample: Size, writer: Size) -> Text { "{sample}-{writer}" }

pub proof fn held_names_differ(sample: Size, writer: Size, other_sample: Size, other_writer: Size) {
  claim if held_name(sample, writer) == held_name(other_sample, other_writer) {
    sample == other_sample and writer == other_writer
  }
}

pub fn hold(out: Path, sample: Size, writer: Size, written: [u8]) {
  claim before io.save(path, bytes, _) {
    path == held_file(out, sample, writer) and bytes == written
  }

  claim if succeeds { io.save returned _ }

  io.make_folders("{out}/held", durable: false)
  io.save(held_file(out, sample, writer), written, durable: false)
}

// Findings are numbered from 1.
pub fn folder_name(number: Int) -> Text { "finding-{number}" }

pub proof fn folder_names_differ(number: Int, other: Int) {
  claim if folder_name(number) == folder_name(other) { number == other }
}

fn listing_file(folder: Path) -> Path { "{folder}/example.json" }
fn sample_file(folder: Path) -> Path { "{folder}/sample" }
fn written_file(folder: Path) -> Path { "{folder}/written" }

fn example_of(suite: Suite, failure: Failure) -> Example {
  claim result.writer == suite.members[failure.writer].name
  claim (result.reader is none) == (failure.reader is none)
  claim if failure.reader is some(reader) { result.reader == suite.members[reader].name }

  Example {
    sample: suite.samples[failure.sample].file,
    writer: suite.members[failure.writer].name,
    reader: failure.reader.map(reader => suite.members[reader].name),
    failure: failure.how,
  }
}

fn listing(example: Example) -> Text { "{json.pretty(json.encode(example))}\n" }

fn save(out: Path, folder: Path, suite: Suite, failure: Failure) {
  claim if succeeds {
    io.save(listing_file(folder), listing(example_of(suite, failure))) returned _
      and io.save(sample_file(folder), suite.samples[failure.sample].contents) returned _
      and io.save.calls.size == 2
  }

  // The example gets the bytes that were held for this very sample and writer.
  claim before io.copy_file(from, to, _) {
    from == held_file(out, failure.sample, failure.writer) and to == written_file(folder)
  }

  claim if succeeds and failure.reader is not none { io.copy_file returned _ }

  io.make_folders(folder)
  io.save(listing_file(folder), listing(example_of(suite, failure)))
  io.save(sample_file(folder), suite.samples[failure.sample].contents)
  if failure.reader is not none {
    io.copy_file(held_file(out, failure.sample, failure.writer), written_file(folder))
  }
}

fn folder_of(out: Path, number: Int) -> Path { "{out}/{folder_name(number)}" }

pub fn save_all(out: Path, suite: Suite, findings: [Finding]) {
  claim if succeeds {
    every at, finding in findings {
      save(out, folder_of(out, at + 1), suite, finding.example) returned _
    }
  }

  claim if succeeds { save.calls.size == findings.size }

  for at, finding in findings { save(out, folder_of(out, at + 1), suite, finding.example) }
  io.remove_tree("{out}/held")
}

// `file` is the suite's name for the sample. `reading` has the reader's name and the bytes that it
// was offered, unless the writer failed.
pub data Saved { file: Text, writer: Text, sample: List<u8>, reading: (Text, List<u8>)? }

// What a reader has to print for its sample.
pub fn Saved.expected(self, mode: compare.Mode) -> List<u8> {
  compare.canonical(mode, @sample) catch e {
    fail Invalid { message: "the example's sample isn't JSON: {e}" }
  }
}

pub fn load(folder: Path) -> Saved {
  claim if succeeds {
    any io.read(path, _) returned bytes { path == sample_file(folder) and bytes == result.sample }
  }

  claim if succeeds and result.reading is some((_, written)) {
    any io.read(path, _) returned bytes { path == written_file(folder) and bytes == written }
  }

  claim if succeeds {
    any json.decode_strict<Example>(_) returned example {
      result.writer == example.writer and result.reading?.0 == example.reader
    }
  }

  example = json.decode_strict<Example>(io.read(listing_file(folder))) catch json.Error(e) {
    fail Invalid { message: "example.json: {e}" }
  }

  Saved {
    file: example.sample,
    writer: example.writer,
    sample: io.read(sample_file(folder)),
    reading: example.reader.map(reader => (reader, io.read(written_file(folder)))),
  }
}

fn shrunk_example(original: Saved, failing: Failing) -> Example {
  Example {
    sample: original.file,
    writer: original.writer,
    reader: original.reading?.0,
    failure: failing.how,
  }
}

// Saves what `original` was cut down to, in a folder that exists.
pub fn save_shrunk(folder: Path, original: Saved, failing: Failing) {
  claim if succeeds {
    io.save(sample_file(folder), failing.sample) returned _
      and io.save(listing_file(folder), listing(shrunk_example(original, failing))) returned _
      and if failing.written is some(written) {
        io.save(written_file(folder), written) returned _ and io.save.calls.size == 3
      } else {
        io.save.calls.size == 2
      }
  }

  io.save(sample_file(folder), failing.sample)
  if failing.written is some(written) { io.save(written_file(folder), written) }

  // This comes last, so that a folder with a listing in it is complete.
  io.save(listing_file(folder), listing(shrunk_example(original, failing)))
}
