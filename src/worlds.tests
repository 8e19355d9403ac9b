// Made-up suites and evidence, for tests. Members are a, b, c and so on, and a feature is a letter
// too.
import ./evidence { Delivery, Evidence, Verdict }
import ./faults { Fault }
import ./suite { Known, Limits, Member, Sample, Side, Suite }

fn name_of(member: Int) -> Text { "{Char(u8('a' + member))}" }

// "fg" is a sample with the features f and g.
pub fn samples_of(tags: [Str]) -> List<Sample> {
  tags.map(letters => Sample {
    file: letters,
    features: letters.char_list().map(letter => "{letter}"),
    contents: [],
    expected: [],
  })
}

// Each of `known` is a fault that the suite lists, spelled as in "b.reader:f".
pub fn suite_of(member_count: Int, tags: [Str], known: [Str] = []) -> Suite {
  var members = List<Member>()
  for at in 0..member_count {
    var member = Member { name: name_of(at), writer: "w", reader: "r" }
    for side in Side.all {
      for feature in known.filter_map(entry => entry.strip_prefix("{member.name}.{side.name}:")) {
        member.known.push(Known { side, feature })
      }
    }

    members.push(member)
  }

  Suite { members, samples: samples_of(tags), compare: :json, limits: Limits {} }
}

// `breaks` is given a writer, a reader and a sample's features, and `crashes` all but the reader.
pub fn observe(
  member_count: Int,
  tags: [Str],
  breaks: fn(Int, Int, Str) -> Bool,
  crashes: fn(Int, Str) -> Bool = never_crashes,
) -> Evidence {
  var found = Evidence {}
  for letters in tags {
    var by_writer = List<Delivery>()
    for writer in 0..member_count {
      var verdicts = List<Verdict>()
      for reader in 0..member_count {
        verdicts.push(if breaks(writer, reader, letters) { :failed("broke") } else { :passed })
      }

      by_writer.push(
        if crashes(writer, letters) { :unwritten("crashed") } else { :delivered(none, verdicts) }
      )
    }

    found.deliveries.push(by_writer)
  }

  found
}

pub fn never_crashes(_writer: Int, _letters: Str) -> Bool { false }

// As in "a.writer:f", with * for every sample, or "b.reader:[3]" for samples by number.
pub fn spell(fault: Fault) -> Text {
  trigger = match fault.trigger {
    :every_sample => "*"
    :feature(name) => "{name}"
    :samples(numbers) => "{numbers}"
    :sometimes => "?"
  }

  "{name_of(fault.member)}.{fault.side.name}:{trigger}"
}
