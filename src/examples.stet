// An example is all that it takes to run a failure again. It's saved in a folder that can be sent
// to a member:
//
//     example.json  who took part, and what went wrong
//     sample        what the writer was given
//     written       what it wrote, unless the writer itself failed
import io
import json { Json }
import ./compare
import ./diagnosis { Finding }
import ./evidence { Failure }
import ./suite { Invalid, Suite, command_name }

// `file` is the suite's name for the sample, and `how` is how the example's command failed. That
// command is the reader, or the writer if there's no `reading`.
pub data Example { file: Text, sample: List<u8>, writer: Text, reading: Reading?, how: Text }

// A reader's name, and the bytes that it was offered.
pub data Reading { reader: Text, written: List<u8> }

// As in "acme's reader".
pub fn Example.command(self) -> Text {
  reading = @reading else return command_name(@writer, :writer)
  command_name(reading.reader, :reader)
}

// What a reader has to print for its sample.
pub fn Example.expected(self, mode: compare.Mode) -> List<u8> {
  compare.canonical(mode, @sample) catch e {
    fail Invalid { message: "the example's sample isn't JSON: {e}" }
  }
}

// The format of example.json.
data Listing is Json { sample: Text, writer: Text, reader: Text?, failure: Text }

fn Listing.text(self) -> Text { "{json.pretty(json.encode(self))}\n" }

fn Example.listing(self) -> Listing {
  Listing { sample: @file, writer: @writer, reader: @reading?.reader, failure: @how }
}

fn listing_file(folder: Path) -> Path { "{folder}/example.json" }
fn sample_file(folder: Path) -> Path { "{folder}/sample" }
fn written_file(folder: Path) -> Path { "{folder}/written" }

// Where a writer's bytes are. Copying a large file is much quicker than reading and saving it.
type Written = bytes([u8]) | file(Path)

fn save_files(folder: Path, listing: Listing, sample: [u8], written: Written?) {
  io.save(sample_file(folder), sample)
  match written {
    some(:bytes(bytes)) => io.save(written_file(folder), bytes)
    some(:file(path)) => io.copy_file(path, written_file(folder))
    none => {}
  }

  // This comes last, so that a folder with a listing in it is complete.
  io.save(listing_file(folder), listing.text())
}

// The folder has to exist.
pub fn save(folder: Path, example: Example) {
  claim if succeeds {
    io.save(sample_file(folder), example.sample) returned _
      and io.save(listing_file(folder), example.listing().text()) returned _
      and if example.reading is some(reading) {
        io.save(written_file(folder), reading.written) returned _ and io.save.calls.size == 3
      } else {
        io.save.calls.size == 2
      }
  }

  written: Written? = if example.reading is some(reading) { :bytes(reading.written) } else { none }
  save_files(folder, example.listing(), example.sample, written)
}

pub fn load(folder: Path) -> Example {
  claim if succeeds {
    any io.read(path, _) returned bytes { path == sample_file(folder) and bytes == result.sample }
  }

  claim if succeeds and result.reading is some(reading) {
    any io.read(path, _) returned bytes {
      path == written_file(folder) and bytes == reading.written
    }
  }

  claim if succeeds {
    any json.decode_strict<Listing>(_) returned listing {
      result.writer == listing.writer and result.reading?.reader == listing.reader
    }
  }

  listing = json.decode_strict<Listing>(io.read(listing_file(folder))) catch json.Error(e) {
    fail Invalid { message: "example.json: {e}" }
  }

  Example {
    file: listing.sample,
    sample: io.read(sample_file(folder)),
    writer: listing.writer,
    reading: listing.reader.map(reader => Reading {
      reader,
      written: io.read(written_file(folder)),
    }),
    how: listing.failure,
  }
}

// A writer needn't write the same bytes twice, and any failure may become an example. So the bytes
// of each wait here, and not in memory, until the findings are known.
fn held_file(out: Path, sample: Size, writer: Size) -> Path {
  "{out}/held/{held_name(sample, writer)}"
}

fn held_name(sample: Size, writer: Size) -> Text { "{sample}-{writer}" }

pub proof fn held_names_differ(sample: Size, writer: Size, other_sample: Size, other_writer: Size) {
  claim if held_name(sample, writer) == held_name(other_sample, other_writer) {
    sample == other_sample and writer == other_writer
  }
}

pub fn hold(out: Path, sample: Size, writer: Size, written: [u8]) {
  claim before io.save(path, bytes, _) {
    path == held_file(out, sample, writer) and bytes == written
  }

  claim if succeeds { io.save returned _ }

  io.make_folders("{out}/held", durable: false)
  io.save(held_file(out, sample, writer), written, durable: false)
}

// Findings are numbered from 1.
pub fn folder_name(number: Int) -> Text { "finding-{number}" }

pub proof fn folder_names_differ(number: Int, other: Int) {
  claim if folder_name(number) == folder_name(other) { number == other }
}

fn folder_of(out: Path, number: Int) -> Path { "{out}/{folder_name(number)}" }

fn listing_of(suite: Suite, failure: Failure) -> Listing {
  claim result.writer == suite.members[failure.writer].name
  claim (result.reader is none) == (failure.reader is none)
  claim if failure.reader is some(reader) { result.reader == suite.members[reader].name }

  Listing {
    sample: suite.samples[failure.sample].file,
    writer: suite.members[failure.writer].name,
    reader: failure.reader.map(reader => suite.members[reader].name),
    failure: failure.how,
  }
}

fn save_failure(out: Path, folder: Path, suite: Suite, failure: Failure) {
  claim if succeeds {
    io.save(listing_file(folder), listing_of(suite, failure).text()) returned _
      and io.save(sample_file(folder), suite.samples[failure.sample].contents) returned _
      and io.save.calls.size == 2
  }

  // The example gets the bytes that were held for this very sample and writer.
  claim before io.copy_file(from, to, _) {
    from == held_file(out, failure.sample, failure.writer) and to == written_file(folder)
  }

  claim if succeeds and failure.reader is not none { io.copy_file returned _ }

  held = failure.reader.map(_ => Written.file(held_file(out, failure.sample, failure.writer)))
  io.make_folders(folder)
  save_files(folder, listing_of(suite, failure), suite.samples[failure.sample].contents, held)
}

pub fn save_all(out: Path, suite: Suite, findings: [Finding]) {
  claim if succeeds {
    every at, finding in findings {
      save_failure(out, folder_of(out, at + 1), suite, finding.example) returned _
    }
  }

  claim if succeeds { save_failure.calls.size == findings.size }

  for at, finding in findings {
    save_failure(out, folder_of(out, at + 1), suite, finding.example)
  }

  io.remove_tree("{out}/held")
}
