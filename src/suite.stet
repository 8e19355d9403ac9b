// A suite is a folder. Its suite.json lists the members, and the samples that they're tried on.
import io
import json { Json }
import printf
import time
import ./compare

pub type Name = Text where is_name(it), "can't be blank or hold a control character"
type ShellLine = Text where not it.is_blank() and not it.has(0), "can't be blank or hold a NUL"
type Timeout = time.Seconds where it > 0s, "must be above 0"

// The upper bound only keeps the number of bytes within an Int.
pub type Mebibytes = Int where 1 <= it <= 1 << 40

fn is_name(text: Str) -> Bool {
  not text.is_blank() and printf.replace_control_chars(text) == text
}

pub type Side = writer | reader

// As in "acme's reader".
pub fn command_name(member: Str, side: Side) -> Text { "{member}'s {side.name}" }

// A fault that a member is already known to have, on the samples that use one feature.
pub data Known is Json { side: Side, feature: Name }

// A manufacturer. Both of its commands read standard input and write standard output.
pub data Member is Json {
  name: Name,
  writer: ShellLine,
  reader: ShellLine,
  known: List<Known> = [],
}

// What each run of a member's command is allowed.
pub data Limits is Json {
  timeout_seconds: Timeout = 10s,
  output_mib: Mebibytes = 64,
  memory_mib: Mebibytes? = none,
}

// Writers are given `contents`, and `expected` is its canonical spelling.
pub data Sample { file: Text, features: List<Text>, contents: List<u8>, expected: List<u8> }

pub data Suite {
  members: List<Member>,
  samples: List<Sample>,
  compare: compare.Mode,
  limits: Limits,
}

pub fn Suite.member_named(self, name: Str) -> Member {
  claim succeeds == @members.any(member => member.name == name)
  claim if succeeds { result.name == name and @members.has(result) }

  @members.first_where(member => member.name == name)
    else fail Invalid { message: "suite.json has no member called {name}" }
}

data ListedSample is Json { file: Name, features: List<Name> = [] }

data Listing is Json {
  members: List<Member>,
  samples: List<ListedSample>,
  compare: compare.Mode = :json,
  limits: Limits = Limits {},
}

pub data Invalid { message: Text }

fn check_names(what: Str, names: [Text]) {
  if names.is_empty() {
    fail Invalid { message: "suite.json: there has to be at least one {what}" }
  }

  var seen = Set<Text>()
  for name in names {
    if not seen.add(name) {
      fail Invalid { message: "suite.json: {what} {name} is listed twice" }
    }
  }
}

fn check_known(members: [Member], samples: [ListedSample]) {
  used = Set.of(samples.flat_map(sample => sample.features))
  for member in members {
    if member.known.first_where(entry => not used.has(entry.feature)) is some(entry) {
      fail Invalid {
        message: "suite.json: {member.name} has a known fault on {entry.feature}, which no sample uses",
      }
    }
  }
}

// Gives the file its shortest spelling, so that ./a and a are known to be the same.
fn ListedSample.tidied(self, folder: Path) -> ListedSample {
  claim if succeeds {
    any Path.relative_path_of(_, spelled) returned shortest {
      spelled == @file and result.file == shortest and result.features == @features
    }
  }

  shortest = folder.relative_path_of(@file) catch _ { fail outside_suite(@file) }
  ListedSample { ..self, file: Name.of(shortest) else fail outside_suite(@file) }
}

fn outside_suite(file: Str) -> Invalid {
  Invalid { message: "suite.json: sample {file} isn't a path inside the suite" }
}

fn load_sample(folder: Path, listed: ListedSample, mode: compare.Mode) -> Sample {
  // Readers are judged against the very sample that writers are given.
  claim if succeeds { compare.canonical(mode, result.contents) == result.expected }
  claim if succeeds {
    result.file == listed.file and any io.read(path, _) returned contents {
      folder.inside(listed.file) == path and contents == result.contents
    }
  }

  claim if succeeds {
    every feature in listed.features { result.features.has(feature) }
  }

  claim if succeeds {
    every feature in result.features {
      any tag in listed.features { tag == feature }
    }
  }

  path = folder.inside(listed.file) else panic("a tidied path is inside the suite")

  var features = List<Text>()
  for feature in listed.features { features.push_unique(feature) }
  features.sort()
  contents = io.read(path)
  expected = compare.canonical(mode, contents) catch e {
    fail Invalid { message: "sample {listed.file} isn't JSON: {e}" }
  }

  Sample { file: listed.file, features, contents, expected }
}

// Reads every sample now, so that a mistake is found before any command has run.
pub fn Suite.load(folder: Path) -> Suite {
  listing = json.decode_strict<Listing>(io.read("{folder}/suite.json")) catch json.Error(e) {
    fail Invalid { message: "suite.json: {e}" }
  }

  check_names("member", listing.members.map(member => member.name))
  tidied = listing.samples.map(listed => listed.tidied(folder))
  check_names("sample", tidied.map(listed => listed.file))
  check_known(listing.members, tidied)
  samples = tidied.map(listed => load_sample(folder, listed, listing.compare))
  Suite { members: listing.members, samples, compare: listing.compare, limits: listing.limits }
}
